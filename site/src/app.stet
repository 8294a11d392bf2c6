import icons { Icon }
import widgets/toasts
import ./builder { Builder }
import ./draft
import ./keys
import ./motion
import ./panels { Panels }
import ./play
import ./sound
import ./stage { Stage }
import ./waybill { Waybill }

view Page() {
  // A dialog keeps its keys to itself only while something in it has the focus.
  <main on.keydown={if not draft.is_open { keys.press(event) }}>
    <Masthead/>
    <Stage/>
    if play.has_unopened_game {
      <p class="unopened" role="alert">
        "This yard's saved game couldn't be opened. A reload may help, and playing here will replace it."
      </p>
    }
    <Cab/>
    if play.game.is_cleared() and not motion.is_moving { <Ending/> }
    <Panels/>
    if draft.is_open { <Builder/> }
    <toasts.ToastList class.over-builder={draft.is_open}/>
  </main>
}

// The waybill waits for any other dialog, or it would take the keys that were meant for that.
view Ending() {
  var is_dismissed = false

  if not (@is_dismissed or panels.is_open or draft.is_open) {
    <Waybill on.close={@is_dismissed = true}/>
  }
}

view Masthead() {
  <header class="masthead top-bar dark">
    <hgroup>
      <h1>"The Compound Word Yard"</h1>
      <h2>{play.name}</h2>
    </hgroup>
    <dl class="score">
      <div><dt>"Moves"</dt><dd>"{play.game.moves.size}"</dd></div>
      <div><dt>"Par"</dt><dd>"{play.level.puzzle.par()}"</dd></div>
    </dl>
    <div class="tools">
      <button class="ghost" on.click={panels.show(:yards)}><Icon name={icons.map}/>"Yards"</button>
      <button class="ghost" on.click={panels.show(:word_list)}>
        <Icon name={icons.book_open}/>"Word list"
      </button>
      <button class="ghost" on.click={panels.show(:help)}>
        <Icon name={icons.info}/>"How to play"
      </button>
      <button
        class="ghost icon"
        aria-label={if sound.is_muted { "Turn the sound on" } else { "Turn the sound off" }}
        on.click={sound.toggle()}
      >
        <Icon name={if sound.is_muted { icons.volume_x } else { icons.volume_2 }}/>
      </button>
    </div>
  </header>
}

// The driver's controls, and a line that says what's going on.
view Cab() {
  <footer class="cab bottom-bar">
    <p role="status" class.objection={play.objection is not none}>{play.message}</p>
    <div class="row">
      <button disabled={play.game.is_cleared()} on.click={play.ask_for_hint()}>
        <Icon name={icons.lightbulb}/>"Hint"
      </button>
      <button disabled={not play.game.can_restart()} on.click={play.restart()}>
        <Icon name={icons.rotate_ccw}/>"Restart"
      </button>
      <button disabled={not play.game.can_undo()} on.click={play.undo()}>
        <Icon name={icons.undo_2}/>"Undo"
      </button>
      <button
        class="primary"
        disabled={play.game.is_cleared() and motion.is_moving}
        on.click={play.drive()}
      >
        if play.game.is_cleared() {
          "Next yard"
        } else if play.game.is_pushed_in {
          "Pull out"
        } else {
          "Push in"
        }
      </button>
    </div>
  </footer>
}
