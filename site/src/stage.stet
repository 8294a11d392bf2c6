// The picture of the yard. What never moves has an <svg> of its own, so it isn't painted again for
// each frame.
import ./controls { Cuts, Levers, SidingButton }
import ./plan { Plan }
import ./play
import ./scene { Run, Scene }
import ./stock { Stock }
import ./tracks { Tracks }

pub view Stage() {
  live plan = Plan(play.level.puzzle.start, :wide)
  live run = Run { before: play.game.yard(), after: play.game.yard(), points: play.game.points }
  live scene = Scene(@plan, @run, 1.0)

  <div class="stage">
    <svg viewBox={@plan.view_box()} aria-hidden="true">
      <Tracks plan={@plan}/>
    </svg>
    <svg class="moving" viewBox={@plan.view_box()} role="group" aria-label="The yard">
      <Levers plan={@plan} points={@run.points}/>
      for index, siding in @run.after.sidings key index {
        <SidingButton
          plan={@plan}
          index={index}
          siding={siding}
          is_routed={index == @run.points.siding()}
        />
      }
      <g class="stock">
        <Stock scene={@scene} shape={@plan.shape} roster={@run.after.roster}/>
      </g>
      if play.game.is_pushed_in { <Cuts plan={@plan} game={play.game} scene={@scene}/> }
    </svg>
  </div>
}
