// How to play.
import widgets/shortcuts
import ./keys
import ./plan { Pose }
import ./scene { Car, Coupling, Scene }
import ./stock { Stock }
import ./verdict

const example_cars: List<Text> = ["FIRE", "WORK", "SHOP", "HOUSE"]

const example = Scene {
  engine: place(0.0),
  cars: List.filled_by(4, i => Car { word: example_cars[i], pose: place(F64(i + 1)) }),
  couplings: [
    Coupling { compound: "FIREWORK", pose: place(1.5) },
    Coupling { compound: "WORKSHOP", pose: place(2.5) },
  ],
}

fn place(cars_back: F64) -> Pose {
  Pose { x: cars_back * plan.Shape.wide.pitch, y: 0.0, degrees: 0.0 }
}

pub view Help() {
  <figure>
    <svg viewBox="-60 -60 536 98" role="img" aria-label="An engine with FIRE, WORK, SHOP and HOUSE">
      <Stock scene={example} shape={:wide} roster={example_cars}/>
    </svg>
    <figcaption>
      "This engine can push all four cars, but it can only pull the first three."
    </figcaption>
  </figure>
  <div class="sides">
    <ul>
      <li><b>"Gather every car into one train,"</b> " and it leaves the yard."</li>
      <li>
        <b>"Cars couple only if they make a compound,"</b>
        " read from the engine back. FIRE + WORK couples, but WORK + FIRE doesn't."
      </li>
      <li>
        <b>"Press a siding to push into it,"</b>
        " or switch the yellow points yourself. Then pull out with all that's coupled, or press the scissors to part the train there."
      </li>
      <li>
        <b>"Sidings are short."</b>
        " Each sign shows how many cars have been left there, and how many fit."
      </li>
      <li>
        <b>"Match par for three stars."</b>
        " A move is a trip that takes or leaves cars. Looking and undoing are free, and a hint costs the third star. You can never get stuck."
      </li>
    </ul>
    <shortcuts.Sheet class="keys" commands={keys.commands}/>
  </div>
  <h3>"Build a yard of your own"</h3>
  <ul>
    <li>
      <b>"Open Build a yard, in Yards."</b>
      " A yard has 2 to 4 sidings, each 1 to 4 long, and 2 to 9 cars. Press a siding's sign to choose it, and pick words to be its cars."
    </li>
    <li>
      <b>"To move a car, press it and then its new place,"</b>
      " or drag it there. Once it's pressed, the arrow keys move it too, and Delete removes it."
    </li>
    <li>
      <b>"The builder says whether the yard can be cleared."</b>
      " Once it shows the par, Play keeps it under Your yards, and Copy link lets you send it to a friend. Its train ticks compounds in the Word list only if its par is at least {verdict.least_par_to_tick}."
    </li>
  </ul>
}
