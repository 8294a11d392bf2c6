// The layout of a yard that a player builds, and the code that carries it in a link.
import ./words
import ./yard { Siding, Yard, max_length, max_sidings }

pub const min_sidings = 2

// The solver has to be able to search this many, as verdict.stet claims.
pub const max_cars = 9

// A siding as it's built. Its cars are listed from the mouth, which is where they start.
pub data Track { length: Int, cars: List<Text> = [] }

// A draft is a Layout too, so this may have too few cars to play.
pub type Layout { pub readonly tracks: List<Track> }
  claim keeps_the_limits(@tracks)

pub spec fn keeps_the_limits(tracks: [Track]) -> Bool {
  cars = tracks.flat_map(it => it.cars)
  2 <= tracks.size <= 4
    and cars.size <= 9
    and cars.all(car => is_word(car) and cars.count_of(car) == 1)
    and tracks.all(it => 1 <= it.length <= 4 and it.cars.size <= it.length)
}

// The list is all in capitals. Testing that here tells the prover that no car has a dot or a dash.
fn is_word(car: Str) -> Bool { car.bytes.all(it => it is 'A'..='Z') and words.all.has(car) }

// Why some tracks don't make a layout, or why a siding can't be removed from one.
pub type Fault =
  | too_few_sidings
  | too_many_sidings
  | too_many_cars
  | unlisted(car: Text)
  | repeated(car: Text)
  | too_short
  | too_long
  | overfull(siding: Int)
  | occupied(siding: Int)

pub fn Layout.of(tracks: [Track]) -> Layout fails Fault {
  claim succeeds == keeps_the_limits(tracks)
  claim if succeeds { result.tracks == tracks }

  if tracks.size < min_sidings { fail Fault.too_few_sidings }
  if tracks.size > max_sidings { fail Fault.too_many_sidings }
  cars = tracks.flat_map(it => it.cars)
  if cars.size > max_cars { fail Fault.too_many_cars }
  for car in cars {
    if not is_word(car) { fail Fault.unlisted(car) }
    if cars.count(it => it == car) > 1 { fail Fault.repeated(car) }
  }

  for siding, track in tracks {
    if track.length < 1 { fail Fault.too_short }
    if track.length > max_length { fail Fault.too_long }
    if track.cars.size > track.length { fail Fault.overfull(siding) }
  }

  Layout { tracks }
}

// Every yard in the game is within the builder's limits.
pub fn Layout.copied_from(start: Yard) -> Layout {
  tracks = start.sidings.map(it => Track { length: it.length, cars: it.cars })
  Layout.of(tracks) catch _ { panic("a yard breaks the builder's limits") }
}

pub fn Layout.cars(self) -> List<Text> { @tracks.flat_map(it => it.cars) }

// The sidings as a game begins with them.
pub fn Layout.sidings(self) -> List<Siding> {
  @tracks.map(it => Siding { length: it.length, cars: it.cars, slack: it.length - it.cars.size })
}

// A code such as "own-3.room.ball.snow-2" has each siding's length, and then its cars.
pub fn Layout.code(self) -> Text { "own-" + @tracks.map(track_code).join("-") }

fn track_code(track: Track) -> Text { pieces(track).join(".") }

fn pieces(track: Track) -> List<Text> {
  ["{track.length}"] + track.cars.map(car => car.lower_ascii())
}

// Whether this is meant as a built yard's code, even if there's something wrong with the rest.
pub fn is_own_code(code: Str) -> Bool { code.cut('-').0.lower_ascii() == "own" }

// Capitals are accepted too.
pub fn Layout.parse(code: Str) -> Layout? {
  if not is_own_code(code) { return none }
  parts = (try code.cut('-').1).split('-').list()
  tracks = parts.filter_map(parse_track)
  if tracks.size < parts.size { return none }
  Layout.of(tracks) catch _ { none }
}

fn parse_track(code: Str) -> Track? {
  parts = code.split('.').list()
  if parts[0].size != 1 { return none }
  Track { length: try parts[0].to_int(), cars: parts[1..].map(it => it.upper_ascii()) }
}

// A link opens exactly what was built.
pub proof fn reads_back(layout: Layout) {
  claim is_own_code(layout.code()) and Layout.parse(layout.code()) == layout

  codes = layout.tracks.map(track_code)
  prove every track in layout.tracks {
    every car in track.cars { is_word(car) }
  }

  prove every track in layout.tracks {
    parse_track(track_code(track)) == track and not track_code(track).bytes.has('-')
  } by {
    track_reads_back(track)
  }

  splits_back(codes, "-")
  prove layout.code().cut('-').0 == "own"
  prove layout.code().cut('-').1 == codes.join("-")
  prove codes.join("-").split('-').list().filter_map(parse_track) == layout.tracks
}

// No word has a dot or a dash in it, so splitting a code at those undoes the joining.
proof fn track_reads_back(track: Track) {
  require 1 <= track.length <= 4 and every car in track.cars { is_word(car) }
  claim parse_track(track_code(track)) == track
  claim not track_code(track).bytes.has('-')

  prove every car in track.cars {
    car.lower_ascii().upper_ascii() == car
      and not car.lower_ascii().bytes.has('.')
      and not car.lower_ascii().bytes.has('-')
  } by {
    case_reads_back(car)
  }

  prove "{track.length}".size == 1 and "{track.length}".to_int() == track.length

  splits_back(pieces(track), ".")
  join_lacks(pieces(track), ".", '-')
  prove parse_track(track_code(track))?.cars == track.cars
}

proof fn case_reads_back(car: Text) {
  require is_word(car)
  claim car.lower_ascii().upper_ascii() == car
  claim not car.lower_ascii().bytes.has('.') and not car.lower_ascii().bytes.has('-')
}

proof fn splits_back(texts: [Text], mark: Str) {
  require texts.size > 0 and mark.size == 1 and every text in texts { not text.bytes.has(mark[0]) }
  claim texts.join(mark).parts(mark[0]).size == texts.size
  claim every i, text in texts { texts.join(mark).parts(mark[0])[i] == text.bytes }

  if texts.size > 1 { splits_back(texts[..texts.size - 1], mark) }
}

proof fn join_lacks(texts: [Text], mark: Str, byte: u8) {
  require not mark.bytes.has(byte) and every text in texts { not text.bytes.has(byte) }
  claim not texts.join(mark).bytes.has(byte)

  if texts.size > 1 { join_lacks(texts[..texts.size - 1], mark, byte) }
}
