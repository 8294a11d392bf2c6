// The parts of the picture that can be pressed: the points, the sidings and the scissors.
import ./game { Game }
import ./narration
import ./plan { Plan, Pose }
import ./play
import ./points { Points }
import ./scene { Scene }
import ./tracks
import ./yard { Move, Siding }

// SVG has no button of its own. A key that presses this one mustn't go on to whatever gets the
// focus.
pub view Hotspot(label: Str, on.press, children: view(), ...g) {
  <g
    role="button"
    tabindex="0"
    aria-label={label}
    on.click={on.press()}
    on.keydown.enter.prevent={on.press()}
    on.keydown.space.prevent={on.press()}
    ...
  >
    children()
  </g>
}

// The lit route, and a lever on each set of points.
pub view Levers(plan: Plan, points: Points, is_locked: Bool) {
  <path
    class="route"
    class.locked={is_locked}
    d={tracks.trace(plan, points.siding(), 0.0, plan.mouth())}
  />
  for fork in plan.forks() {
    is_far = points.turns_far(fork)
    <Hotspot
      class="lever"
      class.locked={is_locked}
      label="Switch the points between {narration.letter(fork.middle - 1)} and {narration.letter(fork.middle)}"
      transform={plan.pose(plan.toe(fork)).shift()}
      on.press={play.switch_points(fork)}
    >
      <circle class="reach" r="36"/>
      <circle class="disc" r="21"/>
      <path
        class="arrow"
        d="M -10 0 H 10 M 3 -8 L 11 0 L 3 8"
        style.rotate="{plan.pose(plan.toe(fork), bearing: if is_far { 0.7 } else { -0.7 }).degrees.round()}deg"
      />
    </Hotspot>
  }
}

// A whole siding can be pressed, up to the sign beyond its buffer.
pub view SidingButton(
  plan: Plan,
  index: Int,
  siding: Siding,
  label: Str,
  is_current: Bool,
  is_hinted: Bool = false,
  on.press,
) {
  live length = plan.buffer(index) - plan.mouth()

  <Hotspot
    class="siding"
    aria-current={if is_current { "true" }}
    label={label}
    aria-description="{siding.cars.size} of {siding.length} places: {siding.cars.join(", ")}"
    on.press={on.press()}
  >
    <rect
      class="reach"
      transform={plan.pose(plan.spot(index, plan.mouth())).transform()}
      x="-24"
      y="-54"
      width={@length + 112.0}
      height="108"
      rx="28"
    />
    <g transform={plan.pose(plan.spot(index, plan.buffer(index) + 56.0)).shift()}>
      if is_hinted { <circle class="beacon" r="38"/> }
      <rect class="sign" x="-24" y="-27" width="48" height="54" rx="9"/>
      <text class="letter" y="0">{narration.letter(index)}</text>
      <text class="tally" y="19">"{siding.cars.size}/{siding.length}"</text>
    </g>
  </Hotspot>
}

// While the engine is in a siding, it and each car behind it is a button that parts the train
// there. Those that the rules allow have a handle, and the others explain themselves if pressed.
pub view Cuts(plan: Plan, game: Game, scene: Scene) {
  <Cut plan={plan} game={game} count={0} pose={scene.engine}/>
  for i, word in game.row() key word {
    car = scene.cars.first_where(it => it.word == word) else panic("every car is in the scene")
    <Cut plan={plan} game={game} count={i + 1} pose={car.pose}/>
  }
}

view Cut(plan: Plan, game: Game, count: Int, pose: Pose) {
  live half = plan.shape.pitch / 2.0
  live side = if plan.shape == :wide { 48.0 } else { -64.0 }

  // A car's button stops short of the handles, or it would cover part of its neighbor's.
  live reach = @side.abs() - 20.0

  // On an upright plan the words stay level round the curves, and so do their buttons.
  live frame = if plan.shape == :wide { pose } else { Pose { ..pose, degrees: 90.0 } }

  <Hotspot
    class="cut"
    label="Pull out with {narration.train_name(game.row()[..count])}"
    transform={@frame.transform()}
    on.press={play.pull_out(count)}
  >
    <rect class="reach" x={-@half} y={-@reach} width={2.0 * @half} height={2.0 * @reach} rx="10"/>
    if game.settled.allows(Move { siding: game.siding(), count }) {
      <path class="parting" d="M {@half} {0.3 * @side} V {@side}"/>
      <g
        class="handle"
        class.chosen={count == play.cut}
        transform="translate({@half} {@side}) scale(1 {if @side > 0.0 { 1 } else { -1 }})"
      >
        <circle r="26" fill="transparent"/>
        <circle class="disc" r="19"/>
        if count == game.longest_pull() {
          <path class="arrow" d="M 9 0 H -9 M -2 -7 L -10 0 L -2 7"/>
        } else {
          <path class="blades" d="M -6 -11 L 4 4 M 6 -11 L -4 4"/>
          <circle class="blades" cx="-6" cy="7" r="3.6"/>
          <circle class="blades" cx="6" cy="7" r="3.6"/>
        }
      </g>
    }
  </Hotspot>
}
