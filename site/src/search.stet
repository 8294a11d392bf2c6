// One half of the solver's search: the positions that it has visited, and how it came to each.
//
// A yard of nine cars can take half a million visits. In a browser, a Map of records makes that
// take seconds, so the visits are packed into lists of small numbers, with a hash table over them.
import ./yard { max_sidings }

// Each car is a digit from 1 to 9, and a track is the number that its cars spell.
pub data Position { train: i32, sidings: [i32; max_sidings] = [0; max_sidings] }

pub fn Position.changed(self, train: i32, siding: Int, track: i32) -> Position {
  var next = Position { ..self, train }
  next.sidings[siding] = track
  next
}

// A siding has at most four digits, so two of them fit in one number.
const siding_span: i32 = 10_000

const nowhere: i32 = -1

// `sources` has the visit before each one, and `slots` is the hash table. The visits from
// `frontier` on haven't been explored yet.
pub type Search {
  trains: List<i32> = [],
  near_sidings: List<i32> = [],
  far_sidings: List<i32> = [],
  sources: List<i32> = [],
  slots: List<i32> = List.filled(64, nowhere),
  frontier: Int = 0,
}

pub fn Search.new(starts: [Position]) -> Search {
  var search = Search {}
  for start in starts { search.visit(start, nowhere) }

  search
}

pub fn Search.size(self) -> Int { @trains.size }

pub fn Search.width(self) -> Int { @size() - @frontier }

// Gives the range of visits to explore now. Those that they lead to will be the next frontier.
pub fn Search.take_frontier(edit self) -> (Int, Int) {
  end = @size()
  (replace(edit @frontier, end), end)
}

pub fn Search.position(self, visit: Int) -> Position {
  (near, far) = (@near_sidings[visit], @far_sidings[visit])
  Position {
    train: @trains[visit],
    sidings: [near / siding_span, near % siding_span, far / siding_span, far % siding_span],
  }
}

// Does nothing if the position has been visited already.
pub fn Search.visit(edit self, position: Position, source: Int) {
  near = position.sidings[0] * siding_span + position.sidings[1]
  far = position.sidings[2] * siding_span + position.sidings[3]
  slot = @slot_for(position.train, near, far)
  if @slots[slot] != nowhere { return }
  @slots[slot] = i32(@size())
  @trains.push(position.train)
  @near_sidings.push(near)
  @far_sidings.push(far)
  @sources.push(i32(source))
  if 2 * @size() > @slots.size { @grow() }
}

fn Search.grow(edit self) {
  @slots = List.filled(4 * @slots.size, nowhere)
  for visit in 0..@size() {
    slot = @slot_for(@trains[visit], @near_sidings[visit], @far_sidings[visit])
    @slots[slot] = i32(visit)
  }
}

// The slot that has this position's visit, or else the free one where that belongs.
fn Search.slot_for(self, train: i32, near: i32, far: i32) -> Int {
  mixed = (u32(train) *% 0x9E37_79B1 +% u32(near)) *% 0x85EB_CA6B +% u32(far)
  var slot = Int(((mixed ^ (mixed >> 15)) *% 0xC2B2_AE35) >> 2) & (@slots.size - 1)
  while @slots[slot] != nowhere {
    visit = @slots[slot]
    if @near_sidings[visit] == near and @far_sidings[visit] == far and @trains[visit] == train {
      break
    }

    slot = (slot + 1) & (@slots.size - 1)
  }

  slot
}

// If the frontier has met the other search, the positions from where this began to where that did.
pub fn Search.path_through(self, other: Search) -> List<Position>? {
  for visit in @frontier..@size() {
    met = other.slots[other.slot_for(@trains[visit], @near_sidings[visit], @far_sidings[visit])]
    if met != nowhere {
      return @path_back(visit).reversed() + other.path_back(met)[1..]
    }
  }

  none
}

fn Search.path_back(self, from: Int) -> List<Position> {
  var path = List<Position>(), visit = from
  while visit != nowhere {
    path.push(@position(visit))
    visit = @sources[visit]
  }

  path
}
