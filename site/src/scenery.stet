// Draws the countryside round the yard. None of it affects the game.
import ./landscape { Planting }
import ./plan { Plan }

pub view Scenery(plan: Plan, seed: Int) {
  <g transform={plan.pose(landscape.pond).transform()}><Pond/></g>
  <g transform={plan.pose(landscape.station).transform()}>
    // An upright plan is a mirror image, and the platform has to face the lead in both.
    <g transform={if plan.shape == :upright { "scale(1 -1)" }}>
      <Station/>
    </g>
  </g>
  <g class="tiles" transform={plan.pose(landscape.signal_box).transform()}><Roof half={36}/></g>
  for i, planting in landscape.plant(plan, seed) key i {
    <g
      class={planting.growth.name}
      transform="{plan.pose(planting.spot).shift()} scale({planting.size.to_fixed(2)})"
    >
      <Growth planting={planting}/>
    </g>
  }
}

const crown =
  "M -26 -12 A 15 15 0 0 1 -4 -28 A 15 15 0 0 1 21 -19 A 14 14 0 0 1 28 6 A 15 15 0 0 1 10 27"
    + " A 15 15 0 0 1 -17 22 A 19 19 0 0 1 -26 -12 Z"

const needles = "M 0 -32 7 -20 21 -24 19 -11 32 -6 22 4 28 16 14 17 11 30 0 22 -11 30 -14 17 -28 16"
  + " -22 4 -32 -6 -19 -11 -21 -24 -7 -20 Z"

view Growth(planting: Planting) {
  turn = "rotate({planting.turn})"

  match planting.growth {
    :sheep => <g transform={turn}>
      <ellipse class="face" cx="13" rx="6" ry="4.5"/>
      <ellipse class="face" cx="12" rx="2" ry="8"/>
      <path class="wool" d={crown} transform="scale(0.38 0.3)"/>
    </g>
    :flowers => <g transform={turn}>
      <path class="leaves" d="M -14 6 h 0 M 8 -12 h 0 M 3 4 h 0 M 16 9 h 0"/>
      <path class="petals" d="M -11 3 h 0 M 5 -10 h 0 M 13 8 h 0 M -2 13 h 0"/>
    </g>
    else => {
      outline = if planting.growth == :pine { needles } else { crown }
      <path class="shadow" d={outline} transform="translate(6 9) {turn}"/>
      <path class="foliage" d={outline} transform={turn}/>
      <path class="sunlit" d={outline} transform="translate(-3 -4) scale(0.66) {turn}"/>
      <path class="sunlit" d={outline} transform="translate(-5 -7) scale(0.32) {turn}"/>
    }
  }
}

view Pond() {
  <path
    class="water"
    d="M -104 0 C -104 -46 -44 -54 0 -40 C 46 -28 104 -46 108 0 C 112 44 46 58 0 48 C -40 40 -104 50 -104 0 Z"
  />
  <path class="ripples" d="M -70 -8 h 30 M -52 6 h 36 M 40 22 h 30"/>
  for (x, y) in [(28, -4), (52, -10)] key x {
    <g transform="translate({x} {y})">
      <path fill="#e8902a" d="M -9 -2 L -15 0 L -9 2 Z"/>
      <ellipse class="wool" rx="7" ry="4.5"/>
      <circle class="wool" cx="-7" r="3.4"/>
    </g>
  }
}

view Station() {
  <rect class="shadow" x="-146" y="24" width="300" height="54" rx="4"/>
  <rect class="platform" x="-150" y="20" width="300" height="54" rx="4"/>
  <path class="edge" d="M -146 68 H 146"/>
  <path class="benches" d="M -128 36 h 28 M 100 36 h 28"/>
  for x in [-76, 76] {
    <circle class="glow" cx={x} cy="52" r="44"/>
    <circle class="lamp" cx={x} cy="52" r="4.5"/>
  }
  <g class="slates"><Roof half={88}/></g>
}

// A hipped roof, lit from the top left. `half` is half of its length.
view Roof(half: Int) {
  <rect class="shadow" x={7 - half} y="-20" width={2 * half} height="60" rx="3"/>
  <rect class="roof" x={-half} y="-30" width={2 * half} height="60" rx="2"/>
  <path class="courses" d="M 0 -26 V 30" stroke-width={2 * half}/>
  <path class="sunlit" d="M {-half} -30 H {half} L {half - 26} 0 H {26 - half} Z"/>
  <path class="shadow" d="M {-half} 30 H {half} L {half - 26} 0 H {26 - half} Z"/>
  <rect class="chimney" x={half / 3} y="-8" width="12" height="14"/>
}
