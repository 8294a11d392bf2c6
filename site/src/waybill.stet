// The slip that's shown once the train has left.
import icons { Icon }
import widgets/dialog
import ./jobs { Job }
import ./logbook { allowance }
import ./play
import ./star_row { StarRow }
import ./words

pub view Waybill(on.close) {
  live train = play.game.settled.train

  <dialog.AlertDialog class="waybill" aria-label="Yard cleared" on.close={on.close()}>
    <button class="ghost icon close" aria-label="Close" on.click={on.close()}>
      <Icon name={icons.x}/>
    </button>
    <div class="slip">
      <small>{play.name}</small>
      <h2>"Yard cleared!"</h2>
      <StarRow stars={play.stars}/>
      <ol class="consist" aria-label="The train">
        for car in @train { <li>{car}</li> }
      </ol>
      <p class="freight">{words.spelled_by(@train).join(", ").lower_ascii()}</p>
      <p>{score_line()}</p>
      <div class="row">
        <button on.click={play.restart()}>"Play it again"</button>
        <button class="primary" autofocus on.click={play.open_next()}>"Next yard"</button>
      </div>
    </div>
  </dialog.AlertDialog>
}

fn score_line() -> Text {
  (moves, par) = (play.game.moves.size.with_noun("move", "moves"), play.level.puzzle.par())
  match play.stars {
    3 => "{moves}. It can't be done in fewer."
    2 if play.game.was_hinted => "{moves}. Clear it in {par} with no hints for the third star."
    2 => "{moves}. Clear it in {par} for the third star."
    else => "{moves}. Clear it in {allowance(par)} for a second star."
  }
}
