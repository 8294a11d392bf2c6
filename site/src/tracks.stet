// Draws the permanent way: ballast, sleepers, rails and buffer stops.
import ./plan { Plan, Spot }

// The lead is drawn this far beyond the plan, so that it runs off the edge of any window.
const overrun = 1400.0
const half_gauge = 10.0

// A path beside the way to a siding, `offset` from its middle.
pub fn trace(plan: Plan, siding: Int, from: F64, to: F64, offset: F64 = 0.0) -> Text {
  var path = "M"
  for step in 0..=24 {
    here = plan.spot(siding, from + (to - from) * F64(step) / 24.0)
    bearing = (plan.spot(siding, here.along + 0.1).across - here.across).atan2(0.1)
    beside = Spot {
      along: here.along - offset * bearing.sin(),
      across: here.across + offset * bearing.cos(),
    }

    pose = plan.pose(beside)
    path.add(" {pose.x.to_fixed(1)},{pose.y.to_fixed(1)}")
  }

  path
}

// A length of track between one set of points and the next, on the way to `siding`.
data Stretch { siding: Int, from: F64, to: F64 }

fn stretches(plan: Plan) -> List<Stretch> {
  throat = plan.shape.throat
  var all: List<Stretch> = [
    Stretch { siding: 0, from: plan.start() - overrun, to: 0.0 },
    Stretch { siding: 0, from: 0.0, to: throat },
    Stretch { siding: plan.lengths.size - 1, from: 0.0, to: throat },
  ]
  for siding in 0..plan.lengths.size {
    all.push(Stretch { siding, from: throat, to: plan.mouth() })
    all.push(Stretch { siding, from: plan.mouth(), to: plan.buffer(siding) + 10.0 })
  }

  all
}

fn network(plan: Plan, offset: F64) -> Text {
  stretches(plan).map(it => trace(plan, it.siding, it.from, it.to, offset: offset)).join(" ")
}

pub view Tracks(plan: Plan) {
  live middle = network(plan, 0.0)
  live rails = network(plan, -half_gauge) + network(plan, half_gauge)

  <path class="verge" d={@middle}/>
  <path class="ballast" d={@middle}/>
  for siding, length in plan.lengths key siding {
    for place in 0..length {
      along = plan.mouth() + (F64(place) + 0.5) * plan.shape.pitch
      <rect
        class="place"
        transform={plan.pose(plan.spot(siding, along)).transform()}
        x={3.0 - plan.shape.pitch / 2.0}
        y="-30"
        width={plan.shape.pitch - 6.0}
        height="60"
        rx="7"
      />
    }
  }
  <path class="sleepers" d={@middle}/>
  <path class="rail-foot" d={@rails}/>
  <path class="rail-head" d={@rails}/>
  for siding in 0..plan.lengths.size {
    <g transform={plan.pose(plan.spot(siding, plan.buffer(siding))).transform()}>
      <path class="stays" d="M 4 -10 H 24 M 4 10 H 24"/>
      <rect class="beam" x="1" y="-23" width="10" height="46" rx="2"/>
      <rect fill="#f6efdc" x="1" y="-6" width="10" height="12"/>
    </g>
  }
}
