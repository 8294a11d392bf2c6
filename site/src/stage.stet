// The picture of the yard. What never moves has an <svg> of its own, so it isn't painted again for
// each frame.
import ./controls { Cuts, Levers, SidingButton }
import ./motion
import ./narration
import ./plan { Plan, Shape }
import ./play
import ./scene { Run, Scene }
import ./scenery { Scenery }
import ./stock { Steam, Stock }
import ./tracks { Tracks }

pub var shape = fitting_shape()

fn fitting_shape() -> Shape {
  (width, height) = Window.size()
  if width < height { :upright } else { :wide }
}

task follow_window {
  loop {
    await Window.wait_for(["resize"])
    @shape = fitting_shape()
  }
}

pub view Stage() {
  live plan = Plan(play.level.puzzle.start, @shape)
  live at_rest = Run { before: play.game.yard(), after: play.game.yard(), points: play.game.points }
  live run = motion.current else @at_rest
  live view_box = @plan.view_box(@run.lead_in_view(motion.progress))
  live scene = Scene(@plan, @run, motion.progress)

  <div class="stage" key={play.job.code()}>
    <Ground plan={@plan} view_box={@view_box} name={play.level.name}/>
    <svg class="moving" viewBox={@view_box} role="group" aria-label="The yard">
      <Levers plan={@plan} points={@run.points} is_locked={@run.after.engine is not :lead}/>
      for index, siding in @run.after.sidings key index {
        <SidingButton
          plan={@plan}
          index={index}
          siding={siding}
          label="Push into siding {narration.letter(index)}"
          is_current={index == @run.points.siding()}
          is_hinted={play.hint?.siding == index}
          on.press={play.go_to(index)}
        />
      }
      <g class="stock">
        <Stock scene={@scene} shape={@plan.shape} roster={@run.after.roster}/>
        if motion.is_moving {
          <Steam plan={@plan} run={@run} progress={motion.progress}/>
        }
      </g>
      if play.game.is_pushed_in and not motion.is_moving {
        <Cuts plan={@plan} game={play.game} scene={@scene}/>
      }
    </svg>
  </div>
}

// A yard's name decides where its trees grow.
pub view Ground(plan: Plan, view_box: Str, name: Str) {
  <svg viewBox={view_box} aria-hidden="true">
    <Tracks plan={plan}/>
    <Scenery plan={plan} seed={name.bytes.sum(it => Int(it))}/>
  </svg>
}
