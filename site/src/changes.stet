// The edits that can be made to a draft.
import ./layout { Fault, Layout, Track }

const new_track = Track { length: 3 }

pub const first_draft: Layout = Layout.of([new_track, new_track]) catch _ { panic("it's a layout") }

// A place is counted from its siding's mouth.
pub data Berth { siding: Int, place: Int }

pub type Change =
  | add_siding
  | remove_siding(Int)
  | lengthen(Int)
  | shorten(Int)
  | add_car(Text, siding: Int)
  | remove_car(Berth)
  | move_car(from: Berth, to: Berth)

// A car that's moved beyond the others closes up behind them, since cars start at the mouths.
pub fn changed(layout: Layout, change: Change) -> Layout fails Fault {
  // No edit loses a car, or brings one in, unless that's what was asked.
  claim if succeeds {
    every car: Text {
      copies(result.tracks, car) == copies(layout.tracks, car) + gain(layout, change, car)
    }
  }

  var tracks = layout.tracks
  match change {
    :add_siding => tracks.push(new_track)
    :remove_siding(siding) => {
      if not tracks[siding].cars.is_empty() { fail Fault.occupied(siding) }
      _ = tracks.remove(siding)
    }
    :lengthen(siding) => tracks[siding].length += 1
    :shorten(siding) => tracks[siding].length -= 1
    :add_car(car, siding) => tracks[siding].cars.push(car)
    :remove_car(from) => _ = tracks[from.siding].cars.remove(from.place)
    :move_car(from, to) => {
      car = tracks[from.siding].cars.remove(from.place)
      edit cars = tracks[to.siding].cars
      cars.insert(min(to.place, cars.size), car)
    }
  }

  Layout.of(tracks)
}

spec fn copies(tracks: [Track], car: Text) -> Int { tracks.sum(it => it.cars.count_of(car)) }

spec fn gain(layout: Layout, change: Change, car: Text) -> Int {
  match change {
    :add_car(added, _) if added == car => 1
    :remove_car(from) if layout.tracks[from.siding].cars[from.place] == car => -1
    else => 0
  }
}

pub fn berth_of(layout: Layout, car: Str) -> Berth? {
  for siding, track in layout.tracks {
    if track.cars.find(car) is some(place) { return Berth { siding, place } }
  }

  none
}
