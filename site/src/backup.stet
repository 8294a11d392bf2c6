// A second copy of the logbook. A killed browser can lose a minute of what a slot has saved, but a
// file is on disk at once.
import json
import page
import storage
import ./logbook { Logbook }

const prefix = "logbook/"

// All that this tab has found in the backup, or given to it.
pub var known = Logbook {}

live other_tabs = storage.watch(prefix, on.outside_change: merge(Logbook {}))

// Reads the backup, and adds to it whatever it lacks. No file is ever rewritten, and one goes only
// once another holds all that it did, so tabs that save at the same moment lose nothing.
pub action merge(latest: Logbook) {
  queue if running

  @known = @known.joined(latest)
  var found = Logbook {}, keys = List<Text>()
  for (key, file) in await Storage.files(prefix) else [] {
    text = await Files.read_text(file) else continue

    // A file that can't be read may be a later version's, so it's left alone.
    part = json.decode_saved<Logbook>(text) catch _ { continue }
    found = found.joined(part)
    keys.push(key)
  }

  @known = @known.joined(found)
  if @known == found { return }

  // If the browser refuses this, the next merge tries again.
  whole = Files.from_bytes("logbook.json", "application/json", json.encode(@known))
  if not await Storage.set_file(prefix + page.uuid(), whole) { return }
  for key in keys { _ = await Storage.set_file(key, none) }
}
