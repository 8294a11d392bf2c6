// The builder, which covers the game while it's open.
import icons { Icon }
import widgets/combobox
import widgets/dialog
import ./draft
import ./drawing { Drawing }
import ./narration
import ./offers

pub view Builder() {
  <dialog.Dialog
    class="builder"
    aria-label="Build a yard"
    on.close={if draft.held is none { draft.close() } else { draft.let_go() }}
  >
    <header class="dark">
      <h2>"Build a yard"</h2>
      <button class="ghost" disabled={not draft.can_undo} on.click={draft.take_back()}>
        <Icon name={icons.undo_2}/><span>"Undo"</span>
      </button>
      <button class="ghost icon" aria-label="Close" on.click={draft.close()}>
        <Icon name={icons.x}/>
      </button>
    </header>
    <div class="bench">
      <Drawing/>
      <div class="kit">
        <p role="status" class="guidance" class.objection={draft.objection is not none}>
          {draft.objection else advice()}
        </p>
        if draft.held is some(car) { <CarTools car={car}/> } else { <SidingTools/> }
        <WordPicker/>
      </div>
    </div>
    <footer>
      <Finding/>
    </footer>
  </dialog.Dialog>
}

fn advice() -> Text {
  car = draft.held
    else return "Press a siding to choose it, and pick words for its cars. Press a car to move or remove it."
  "Press the place where {car} should go, or move it with the arrow keys."
}

view CarTools(car: Text) {
  <div class="tools" role="group" aria-label="Car">
    <button on.click={draft.remove_car(car)}><Icon name={icons.trash_2}/>"Remove {car}"</button>
    <button on.click={draft.let_go()}><Icon name={icons.check}/>"Leave it there"</button>
  </div>
}

// These stay enabled at a limit, so that a press can say why it's refused.
view SidingTools() {
  live letter = narration.letter(draft.siding)

  <div class="tools" role="group" aria-label="Sidings">
    <button on.click={draft.make(:shorten(draft.siding))}>
      <Icon name={icons.minus}/>"Shorten {@letter}"
    </button>
    <button on.click={draft.make(:lengthen(draft.siding))}>
      <Icon name={icons.plus}/>"Lengthen {@letter}"
    </button>
    <button on.click={draft.make(:remove_siding(draft.siding))}>
      <Icon name={icons.trash_2}/>"Remove {@letter}"
    </button>
    <button on.click={draft.add_siding()}><Icon name={icons.split}/>"Add a siding"</button>
  </div>
}

view WordPicker() {
  var typed = ""
  live label = "Add a car to siding {narration.letter(draft.siding)}"

  <div class="picker">
    <combobox.Combobox
      aria-label={@label}
      placeholder={@label}
      autocapitalize="characters"
      spellcheck="false"
      mode={:always_open}
      text={@typed}
      options={offers.matching(@typed, draft.layout.cars())}
      no_options="No word in the list begins like that."
      popup_label="Words"
      on.input={@typed = value}
      on.pick={if draft.make(:add_car(value.word, draft.siding)) { @typed = "" }}
    >
      view row(offer) {
        <b class.taken={offer.is_taken}>{offer.word}</b>
        if offer.is_taken {
          <small>"in the yard"</small>
        } else if not offer.compounds.is_empty() {
          <small class="makes">{offer.compounds.join(", ").lower_ascii()}</small>
        }
      }
    </combobox.Combobox>
  </div>
}

view Finding() {
  (headline, detail) = narration.finding(draft.verdict)

  <p role="status" class="finding" class.clearable={draft.verdict is :clearable(_)}>
    <strong>{headline}</strong>
    " "
    <small>{detail}</small>
  </p>
}
