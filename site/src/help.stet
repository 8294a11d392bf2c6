// How to play.
import widgets/shortcuts
import ./keys
import ./plan { Pose }
import ./scene { Car, Coupling, Scene }
import ./stock { Stock }

const example_cars: List<Text> = ["FIRE", "WORK", "SHOP", "HOUSE"]

const example = Scene {
  engine: place(0.0),
  cars: List.filled_by(4, i => Car { word: example_cars[i], pose: place(F64(i + 1)) }),
  couplings: [
    Coupling { compound: "FIREWORK", pose: place(1.5) },
    Coupling { compound: "WORKSHOP", pose: place(2.5) },
  ],
}

fn place(cars_back: F64) -> Pose {
  Pose { x: cars_back * plan.Shape.wide.pitch, y: 0.0, degrees: 0.0 }
}

pub view Help() {
  <figure>
    <svg viewBox="-60 -60 536 98" role="img" aria-label="An engine with FIRE, WORK, SHOP and HOUSE">
      <Stock scene={example} shape={:wide} roster={example_cars}/>
    </svg>
    <figcaption>
      "This engine can push all four cars, but it can only pull the first three."
    </figcaption>
  </figure>
  <div class="sides">
    <ul>
      <li><b>"Gather every car into one train,"</b> " and it leaves the yard."</li>
      <li>
        <b>"Cars couple only if they make a compound,"</b>
        " read from the engine back. FIRE + WORK couples, but WORK + FIRE doesn't."
      </li>
      <li>
        <b>"Press a siding to push into it,"</b>
        " or switch the yellow points yourself. Then pull out with all that's coupled, or press the scissors to part the train there."
      </li>
      <li>
        <b>"Sidings are short."</b>
        " Each sign shows how many cars have been left there, and how many fit."
      </li>
      <li>
        <b>"Match par for three stars."</b>
        " A move is a trip that takes or leaves cars. Looking and undoing are free, and a hint costs the third star. You can never get stuck."
      </li>
    </ul>
    <shortcuts.Sheet class="keys" commands={keys.commands}/>
  </div>
}
