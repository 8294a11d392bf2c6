// What the player keeps about built yards, apart from their games and their stars.
import json { Json }

pub const max_name_size = 30

pub fn shortened(name: Str) -> Text {
  var kept = ""
  for letter in name.chars {
    if kept.char_count() == max_name_size { break }
    kept.push_char(letter)
  }

  kept
}

// A name that isn't the player's own came from a link.
pub data Name { text: Text, is_own: Bool }
Name is Json

// `names` is keyed by a job's code.
pub data Shelf { names: Map<Text, Name> = Map() }
Shelf is Json

pub fn Shelf.name(self, code: Str) -> Text? { @names.get(code)?.text }

pub fn Shelf.take_name_from_link(edit self, code: Str, name: Str) {
  // The player's own name comes before a link's, and a link renames no other yard.
  claim every other, was in old @names {
    if was.is_own or other != code { @names.get(other) == was }
  }

  if name.is_blank() or @names.get(code)?.is_own == true { return }
  @names[code] = Name { text: name, is_own: false }
}
