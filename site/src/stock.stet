// Draws the rolling stock from above. Each piece is drawn about its middle, facing left.
import ./plan { Plan, Pose, Shape }
import ./route { Route }
import ./scene { Car, Coupling, Run, Scene }

pub view Stock(scene: Scene, shape: Shape, roster: [Text]) {
  for coupling in scene.couplings { <Link coupling={coupling} shape={shape}/> }
  <Engine pose={scene.engine} shape={shape}/>
  for car in scene.cars {
    <Wagon car={car} shape={shape} paint={roster.find(car.word) else panic("a car isn't listed")}/>
  }
}

view Link(coupling: Coupling, shape: Shape) {
  <g class="coupling" transform={coupling.pose.transform()}>
    <circle class="spark" r="44"/>
    <rect class="brass" x="-12" y="-8" width="24" height="16" rx="5"/>
    if shape == :wide { <text y="-38">{coupling.compound.lower_ascii()}</text> }
  </g>
}

view Wagon(car: Car, shape: Shape, paint: Int) {
  live half = shape.pitch / 2.0 - 8.0

  <g class="car paint-{paint} {shape.name}" transform={car.pose.shift()}>
    <g transform="rotate({car.pose.degrees.to_fixed(1)})">
      <rect class="shadow" x={2.0 - @half} y="-19" width={2.0 * @half + 2.0} height="50" rx="8"/>
      <path
        class="buffers"
        d="M {-@half - 5.0} -15 H {@half + 5.0} M {-@half - 5.0} 15 H {@half + 5.0}"
      />
      <rect class="body" x={-@half} y="-25" width={2.0 * @half} height="50" rx="6"/>
      <path class="ribs" d="M {7.0 - @half} 0 H {@half - 3.0}"/>
    </g>
    // On an upright plan the board stays level, so that the train reads from top to bottom.
    <g transform="rotate({if shape == :wide { car.pose.degrees.to_fixed(1) } else { "0" }})">
      <rect class="board" x="-40" y="-14" width="80" height="28" rx="4"/>
      <text y="7" textLength={if car.word.size == 5 { some(70) }} lengthAdjust="spacingAndGlyphs">
        {car.word}
      </text>
    </g>
  </g>
}

view Engine(pose: Pose, shape: Shape) {
  <g class="engine" transform={pose.transform()}>
    // The engine can't shrink as much as the cars do on an upright plan, so its nose sticks out.
    <g transform={if shape == :upright { "translate(-13 0) scale(0.78 0.9)" }}>
      <path class="lamplight" d="M -48 -5 L -190 -42 Q -215 0 -190 42 L -48 5 Z"/>
      <rect class="shadow" x="-44" y="-19" width="94" height="51" rx="9"/>
      <path class="buffers" d="M -52 -15 H 49 M -52 15 H 49"/>
      <path class="buffers" d="M 40 0 H 62"/>
      <rect fill="#c0392b" x="-47" y="-24" width="92" height="48" rx="3"/>
      <rect fill="#262a2b" x="-42" y="-25" width="84" height="50" rx="4"/>
      <rect class="tanks" x="-22" y="-23" width="42" height="46" rx="4"/>
      <rect fill="#3c4244" x="-43" y="-14" width="26" height="28" rx="9"/>
      <rect fill="#24845c" x="-24" y="-14" width="42" height="28"/>
      <rect fill="#fff" opacity="0.2" x="-38" y="-9" width="54" height="5" rx="2"/>
      <path class="bands" d="M -23 -14 V 14 M 7 -14 V 14"/>
      <circle class="brass" cx="-8" r="7.5"/>
      <circle class="brass" cx="-32" r="8"/>
      <circle fill="#111" cx="-32" r="5.5"/>
      <rect class="cab" x="14" y="-26" width="30" height="52" rx="6"/>
      <rect fill="#d5cbb0" x="23" y="-8" width="12" height="16" rx="2"/>
    </g>
  </g>
}

const puffs_per_run = 24

// The share of a run for which a puff lasts.
const puff_life = 0.25

// Each puff stays where the chimney was when it came out, and swells as it fades.
pub view Steam(plan: Plan, run: Run, progress: F64) {
  live route = Route(plan, run.points.siding())

  for puff in 0..puffs_per_run {
    birth = (1.0 - puff_life) * F64(puff) / F64(puffs_per_run)
    age = (progress - birth) / puff_life
    if 0.0 < age < 1.0 {
      <circle
        fill="white"
        opacity={0.7 * (1.0 - age)}
        r={7.0 + 22.0 * age}
        cx="-32"
        cy={-age * F64(20 + puff % 3 * 14)}
        transform={@route.pose(run.engine_distance(plan, @route, birth)).transform()}
      />
    }
  }
}
