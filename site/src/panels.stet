// The dialogs that open from the masthead.
import icons { Icon }
import widgets/dialog
import ./draft
import ./help { Help }
import ./play
import ./timetable { Timetable }
import ./word_list { WordList }

pub table Panel | title: Str {
  yards         | "Yards"
  word_list     | "Word list"
  help          | "How to play"
}

var shown: Panel? = none
pub live is_open = @shown is not none

pub fn show(panel: Panel) { @shown = panel }

pub view Panels() {
  panel = @shown else return

  <dialog.Dialog class="panel panel-{panel.name}" aria-label={panel.title} on.close={@shown = none}>
    <header>
      <h2>{panel.title}</h2>
      <button class="ghost icon" aria-label="Close" on.click={@shown = none}>
        <Icon name={icons.x}/>
      </button>
    </header>
    match panel {
      :help => <Help/>
      :word_list => <WordList/>
      :yards => <Timetable
        on.choose={
          @shown = none
          play.open(value)
        }
        on.build={
          @shown = none
          draft.open()
        }
      />
    }
  </dialog.Dialog>
}
