import ./game { Game }
import ./levels { levels }
import ./plan { Plan }
import ./scene { Run, Scene }
import ./stock { Stock }
import ./tracks { Tracks }

view Page() {
  start = Game(levels[0].puzzle)
  plan = Plan(start.settled, :wide)
  run = Run { before: start.settled, after: start.settled, points: start.points }

  <main>
    <svg viewBox={plan.view_box()} role="img" aria-label="The yard">
      <Tracks plan={plan}/>
      <Stock scene={Scene(plan, run, 1.0)} shape={plan.shape} roster={start.settled.roster}/>
    </svg>
  </main>
}
