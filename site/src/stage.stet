// The picture of the yard. What never moves has an <svg> of its own, so it isn't painted again for
// each frame.
import ./controls { Cuts, Levers, SidingButton }
import ./motion
import ./plan { Plan, Shape }
import ./play
import ./scene { Run, Scene }
import ./scenery { Scenery }
import ./stock { Steam, Stock }
import ./tracks { Tracks }

pub var shape = fitting_shape()

fn fitting_shape() -> Shape {
  (width, height) = Window.size()
  if width < height { :upright } else { :wide }
}

task follow_window {
  loop {
    await Window.wait_for(["resize"])
    @shape = fitting_shape()
  }
}

pub view Stage() {
  live plan = Plan(play.level.puzzle.start, @shape)
  live at_rest = Run { before: play.game.yard(), after: play.game.yard(), points: play.game.points }
  live run = motion.current else @at_rest
  live view_box = @plan.view_box(@run.lead_in_view(motion.progress))
  live scene = Scene(@plan, @run, motion.progress)

  <div class="stage" key={play.job.code()}>
    <svg viewBox={@view_box} aria-hidden="true">
      <Tracks plan={@plan}/>
      <Scenery plan={@plan} seed={play.level.name.bytes.sum(it => Int(it))}/>
    </svg>
    <svg class="moving" viewBox={@view_box} role="group" aria-label="The yard">
      <Levers plan={@plan} points={@run.points} is_locked={@run.after.engine is not :lead}/>
      for index, siding in @run.after.sidings key index {
        <SidingButton
          plan={@plan}
          index={index}
          siding={siding}
          is_routed={index == @run.points.siding()}
        />
      }
      <g class="stock">
        <Stock scene={@scene} shape={@plan.shape} roster={@run.after.roster}/>
        if motion.is_moving {
          <Steam plan={@plan} run={@run} progress={motion.progress}/>
        }
      </g>
      if play.game.is_pushed_in and not motion.is_moving {
        <Cuts plan={@plan} game={play.game} scene={@scene}/>
      }
    </svg>
  </div>
}
