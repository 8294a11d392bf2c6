// The picture of the draft, which is drawn with the game's own tracks, scenery and stock.
import ./controls { SidingButton }
import ./draft
import ./jobs
import ./narration
import ./plan { Plan }
import ./scene { Scene }
import ./stage { Ground }
import ./stock { Stock }

pub view Drawing() {
  live sidings = draft.layout.sidings()
  live cars = draft.layout.cars()
  live plan = Plan {
    shape: stage.shape,
    car_count: @cars.size,
    lengths: draft.layout.tracks.map(it => it.length),
  }

  // The engine has no train yet, so the lead can be cut short.
  live view_box = @plan.view_box(0.0)

  <div class="drawing">
    <Ground plan={@plan} view_box={@view_box} name={jobs.unnamed}/>
    <svg viewBox={@view_box} role="group" aria-label="The draft">
      for index, siding in @sidings key index {
        <SidingButton
          plan={@plan}
          index={index}
          siding={siding}
          label="Choose siding {narration.letter(index)}"
          is_current={index == draft.siding}
          on.press={draft.choose_siding(index)}
        />
      }
      <g class="stock">
        <Stock scene={Scene.at_start(@plan, @sidings)} shape={@plan.shape} roster={@cars}/>
      </g>
    </svg>
  </div>
}
