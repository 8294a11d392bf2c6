// Where a yard's tracks lie in the picture.
//
// A place is measured along the tracks from the first points, and across them from the lead. The
// tracks run from left to right, or down the screen if the plan is upright, as it is on a phone.
import math { pi }
import ./points { Fork, forks }
import ./yard { Yard }

pub data Spot { along: F64, across: F64 }

// A position in the picture, and the direction in which the track runs there.
pub data Pose { x: F64, y: F64, degrees: F64 }

pub fn Pose.shift(self) -> Text { "translate({@x.to_fixed(1)} {@y.to_fixed(1)})" }

pub fn Pose.transform(self) -> Text { "{@shift()} rotate({@degrees.to_fixed(1)})" }

// `pitch` is the length of track that one car takes, and `spacing` the distance between sidings.
// `throat` is how far the first fork takes to spread, and `fan` is the same for those behind it.
pub table Shape | pitch: F64 | spacing: F64 | throat: F64 | fan: F64 {
  wide          | 104.0      | 124.0        | 240.0       | 160.0
  upright       | 54.0       | 124.0        | 176.0       | 116.0
}

pub data Plan { shape: Shape, car_count: Int, lengths: List<Int> }

pub fn Plan.new(yard: Yard, shape: Shape) -> Plan {
  Plan { shape, car_count: yard.roster.size, lengths: yard.sidings.map(it => Int(it.length)) }
}

pub fn Plan.forks(self) -> List<Fork> { forks(0, @lengths.size) }

// A train on the lead stops this far short of the first points.
pub const clearance = 34.0

// The lead has room for the engine and every car but one, since a whole train never stops.
pub fn Plan.start(self) -> F64 { @ahead_of(F64(@car_count - 1)) }

// A little way in front of an engine that stands on the lead with this many cars.
fn Plan.ahead_of(self, cars: F64) -> F64 { -(cars + 1.0) * @shape.pitch - clearance - 36.0 }

pub fn Plan.mouth(self) -> F64 { @shape.throat + @shape.fan }

pub fn Plan.buffer(self, siding: Int) -> F64 { @mouth() + F64(@lengths[siding]) * @shape.pitch }

pub fn Plan.end(self) -> F64 {
  longest = @lengths.max() else panic("a yard has sidings")
  @mouth() + F64(longest) * @shape.pitch + 96.0
}

pub fn Plan.half_breadth(self) -> F64 { F64(@lengths.size) * @shape.spacing / 2.0 + 16.0 }

// The middle of the sidings from `first` up to `end`.
fn Plan.center(self, first: Int, end: Int) -> F64 {
  F64(first + end - @lengths.size) * @shape.spacing / 2.0
}

pub fn Plan.across(self, siding: Int) -> F64 { @center(siding, siding + 1) }

fn Plan.is_throat(self, fork: Fork) -> Bool { fork.end - fork.first == @lengths.size }

// Where a fork's two tracks begin to part.
pub fn Plan.toe(self, fork: Fork) -> Spot {
  along = if @is_throat(fork) { 0.0 } else { @shape.throat }
  Spot { along, across: @center(fork.first, fork.end) }
}

// Rises from 0 to 1, and is level at both ends.
pub fn ease(share: F64) -> F64 {
  t = share.clamp(0.0, 1.0)
  t * t * (3.0 - 2.0 * t)
}

// The place on the way to a siding that's this far along.
pub fn Plan.spot(self, siding: Int, along: F64) -> Spot {
  var across = 0.0
  for fork in @forks() {
    if not fork.serves(siding) { continue }
    (first, end) = if siding < fork.middle {
      (fork.first, fork.middle)
    } else {
      (fork.middle, fork.end)
    }

    toe = @toe(fork)
    run = if @is_throat(fork) { @shape.throat } else { @shape.fan }
    across += (@center(first, end) - toe.across) * ease((along - toe.along) / run)
  }

  Spot { along, across }
}

// `bearing` is the angle from straight along the tracks, in radians.
pub fn Plan.pose(self, spot: Spot, bearing: F64 = 0.0) -> Pose {
  degrees = bearing * 180.0 / pi
  match @shape {
    :wide => Pose { x: spot.along, y: spot.across, degrees }
    :upright => Pose { x: spot.across, y: spot.along, degrees: 90.0 - degrees }
  }
}

// Shows the sidings, and enough of the lead for this many cars.
pub fn Plan.view_box(self, cars: F64) -> Text {
  corner = @pose(Spot { along: @ahead_of(cars), across: -@half_breadth() })
  size = @pose(Spot { along: @end() - @ahead_of(cars), across: 2.0 * @half_breadth() })
  "{corner.x} {corner.y} {size.x} {size.y}"
}
