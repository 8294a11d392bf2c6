// The picture of the draft, which is drawn with the game's own tracks, scenery and stock.
import page
import extra/sortable/dragging { Point }
import ./changes { Berth }
import ./controls { Hotspot, SidingButton }
import ./draft
import ./jobs
import ./narration
import ./plan { Plan }
import ./scene { Scene }
import ./stage { Ground }
import ./stock { Stock }

pub view Drawing() {
  live sidings = draft.layout.sidings()
  live cars = draft.layout.cars()
  live plan = Plan {
    shape: stage.shape,
    car_count: @cars.size,
    lengths: draft.layout.tracks.map(it => it.length),
  }

  // The engine has no train yet, so the lead can be cut short.
  live view_box = @plan.view_box(0.0)
  live drag = dragging.drag<Text>(
    on.lift: draft.pick_up(value),
    on.drop: drop_at(@drag.pointer),
    on.cancel: draft.let_go(),
  )

  <div class="drawing" on.touchmove={if @drag.is_lifted { event.prevent_default() }}>
    <Ground plan={@plan} view_box={@view_box} name={jobs.unnamed}/>
    <svg viewBox={@view_box} role="group" aria-label="The draft" on.keydown={steer(event)}>
      for index, siding in @sidings key index {
        <SidingButton
          plan={@plan}
          index={index}
          siding={siding}
          label="Choose siding {narration.letter(index)}"
          is_current={index == draft.siding}
          on.press={draft.press_siding(index)}
        />
        for place in 0..siding.length {
          car = siding.cars.get(place)
          if car is not none or draft.held is not none {
            <BerthButton
              plan={@plan}
              berth={Berth { siding: index, place }}
              car={car}
              on.pointerdown={
                if car is some(word) { @drag.begin(word, event.handle, on_handle: true) }
              }
            />
          }
        }
      }
      <g class="stock">
        <Stock scene={Scene.at_start(@plan, @sidings)} shape={@plan.shape} roster={@cars}/>
      </g>
    </svg>
    if @drag.is_lifted and draft.held is some(car) {
      <b
        class="carried"
        aria-hidden="true"
        style.left="{@drag.pointer.x}px"
        style.top="{@drag.pointer.y}px"
      >
        {car}
      </b>
    }
  </div>
}

// A car that's dropped anywhere but on a place stays where it was.
fn drop_at(pointer: Point) {
  car = copy (draft.held else return)
  draft.let_go()
  for siding, track in copy draft.layout.tracks {
    for place in 0..track.length {
      berth = Berth { siding, place }
      box = page.rect("#{id_of(berth)}") else continue
      if 0.0 <= pointer.x - box.x <= box.width and 0.0 <= pointer.y - box.y <= box.height {
        draft.move_car(car, berth)
        return
      }
    }
  }
}

// A place in a siding. Pressing it picks up its car, or puts down the one that's in hand.
view BerthButton(plan: Plan, berth: Berth, car: Text?, ...Hotspot) {
  live is_held = car is not none and car == draft.held
  live spot = "{narration.letter(berth.siding)}, place {berth.place + 1}"
  live along = plan.mouth() + (F64(berth.place) + 0.5) * plan.shape.pitch
  live breadth = if plan.shape == :wide { 72.0 } else { 120.0 }

  fn press() {
    if draft.held is some(held) {
      if draft.move_car(held, berth) { follow(held) }
    } else if car is some(word) {
      draft.pick_up(word)
    }
  }

  <Hotspot
    id={id_of(berth)}
    class="berth"
    class.held={@is_held}
    class.target={draft.held is not none and not @is_held}
    label={if draft.held is some(held) { "Put {held} in {@spot}" } else { "Pick up {car else ""}" }}
    transform={plan.pose(plan.spot(berth.siding, @along)).transform()}
    on.press={press()}
    ...
  >
    <rect
      x={-plan.shape.pitch / 2.0}
      y={-@breadth / 2.0}
      width={plan.shape.pitch}
      height={@breadth}
      rx="10"
    />
  </Hotspot>
}

fn id_of(berth: Berth) -> HtmlName { "berth-{berth.siding}-{berth.place}" }

// The focus goes with a car that has moved.
fn follow(car: Str) { Window.focus(id_of(draft.berth_of(car))) }

// The arrows move the car that's in hand, whichever way the tracks run, and Delete removes it.
fn steer(event: KeyEvent) {
  car = copy (draft.held else return)
  if event.key is "Delete" | "Backspace" { return draft.remove_car(car) }
  (right, down) = match event.key {
    "ArrowLeft" => (-1, 0)
    "ArrowRight" => (1, 0)
    "ArrowUp" => (0, -1)
    "ArrowDown" => (0, 1)
    else => return
  }

  event.prevent_default()
  (along, across) = if stage.shape == :wide { (right, down) } else { (down, right) }
  from = draft.berth_of(car)
  to = Berth { siding: from.siding + across, place: from.place + along }
  if to.place < 0 or not (0 <= to.siding < draft.layout.tracks.size) { return }
  if not draft.move_car(car, to) { return }
  draft.pick_up(car)
  follow(car)
}
