// Where the engine and each car are at one moment, whether they're standing or moving.
import ./plan { Plan, Pose, clearance, ease }
import ./points { Points }
import ./route { Route }
import ./words
import ./yard { Siding, Yard }

// One run of the engine, into a siding or out of it. A yard at rest is the same before and after.
pub data Run { before: Yard, after: Yard, points: Points }

pub data Car { key word: Text, pose: Pose }
pub data Coupling { key compound: Text, pose: Pose }
pub data Scene { engine: Pose, cars: List<Car> = [], couplings: List<Coupling> = [] }

// A departing train runs this far past the edge of the plan, to be out of sight in any window.
const horizon = 900.0

// `progress` goes from 0 to 1 over the run.
pub fn Scene.new(plan: Plan, run: Run, progress: F64) -> Scene {
  pitch = plan.shape.pitch
  route = Route(plan, run.points.siding())
  engine = run.engine_distance(plan, route, progress)
  var scene = Scene { engine: route.pose(engine) }

  for index, siding in run.after.sidings {
    track = Route(plan, index)
    free_places = siding.length - run.before.sidings[index].slack - siding.cars.size
    resting = track.mouth() + (F64(free_places) + 0.5) * pitch
    behind_train = engine + F64(run.after.train.size + 1) * pitch
    if index != run.points.siding() {
      scene.line_up(siding.cars, track, resting, pitch)
    } else if resting - behind_train < 1.0 {
      // The train has reached the standing cars, so they all move as one.
      scene.line_up(run.after.row(index), track, engine + pitch, pitch)
    } else {
      scene.line_up(run.after.train, track, engine + pitch, pitch)
      scene.line_up(siding.cars, track, resting, pitch)
    }
  }

  scene.sort()
  scene
}

// A draft as its game would begin. It may have no cars, and so can't be a Yard.
pub fn Scene.at_start(plan: Plan, sidings: [Siding]) -> Scene {
  pitch = plan.shape.pitch
  var scene = Scene { engine: Route(plan, 0).pose(-clearance - 0.5 * pitch) }
  for index, siding in sidings {
    track = Route(plan, index)
    scene.line_up(siding.cars, track, track.mouth() + 0.5 * pitch, pitch)
  }

  scene.sort()
  scene
}

// In a fixed order, an element keeps its place in the page, and its animation doesn't restart.
fn Scene.sort(edit self) {
  @cars.sort_by(car => car.word[..])
  @couplings.sort_by(coupling => coupling.compound[..])
}

// Adds cars that stand buffer to buffer, with the middle of the first one at `distance`.
fn Scene.line_up(edit self, cars: [Text], route: Route, distance: F64, pitch: F64) {
  for i, word in cars {
    middle = distance + F64(i) * pitch
    @cars.push(Car { word, pose: route.pose(middle) })
    if i > 0 and words.couples(cars[i - 1], word) {
      @couplings.push(Coupling {
        compound: cars[i - 1] + word,
        pose: route.pose(middle - pitch / 2.0),
      })
    }
  }
}

pub fn Run.engine_distance(self, plan: Plan, route: Route, progress: F64) -> F64 {
  from = engine_stop(plan, route, @before)
  from + (engine_stop(plan, route, @after) - from) * ease(progress)
}

fn engine_stop(plan: Plan, route: Route, yard: Yard) -> F64 {
  pitch = plan.shape.pitch
  tail = match yard.engine {
    :lead => -clearance
    :away => plan.start() - horizon
    :siding(index) => {
      siding = yard.sidings[index]
      route.mouth() + F64(siding.length - siding.slack - siding.cars.size) * pitch
    }
  }

  tail - (F64(yard.train.size) + 0.5) * pitch
}

// How many cars' worth of the lead is in view. The picture draws back only for a long train, so
// that the words are as large as they can be.
pub fn Run.lead_in_view(self, progress: F64) -> F64 {
  (from, to) = (lead_needed(@before), lead_needed(@after))
  from + (to - from) * ease(progress)
}

fn lead_needed(yard: Yard) -> F64 { F64(max(3, yard.train.size)) }
