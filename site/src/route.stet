// The way from the lead into one siding, measured by distance on the rails, so that cars keep their
// spacing round the curves. Distances count from the first points.
import ./plan { Plan, Pose, Spot }

const steps = 32

// `distances` has the distance at each equal step from the first points to the siding's mouth.
pub type Route { plan: Plan, siding: Int, distances: List<F64> }

pub fn Route.new(plan: Plan, siding: Int) -> Route {
  stride = plan.mouth() / F64(steps)
  var distances: List<F64> = [0.0]
  for step in 0..steps {
    from = plan.spot(siding, F64(step) * stride)
    to = plan.spot(siding, F64(step + 1) * stride)
    distances.push(distances[step] + stride.hypot(to.across - from.across))
  }

  Route { plan, siding, distances }
}

pub fn Route.mouth(self) -> F64 { @distances[steps] }

fn Route.spot(self, distance: F64) -> Spot { @plan.spot(@siding, @along(distance)) }

fn Route.along(self, distance: F64) -> F64 {
  if distance <= 0.0 { return distance }
  if distance >= @mouth() { return @plan.mouth() + distance - @mouth() }
  step = @distances.partition_point(it => it <= distance) - 1
  share = (distance - @distances[step]) / (@distances[step + 1] - @distances[step])
  (F64(step) + share) * @plan.mouth() / F64(steps)
}

// A car rests on an axle near each end, and points from one to the other.
pub fn Route.pose(self, distance: F64) -> Pose {
  reach = 0.3 * @plan.shape.pitch
  (front, back) = (@spot(distance - reach), @spot(distance + reach))
  middle = Spot {
    along: (front.along + back.along) / 2.0,
    across: (front.across + back.across) / 2.0,
  }

  @plan.pose(middle, bearing: (back.across - front.across).atan2(back.along - front.along))
}
