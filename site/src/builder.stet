// The builder, which covers the game while it's open.
import browser
import icons { Icon }
import widgets/combobox
import widgets/dialog
import widgets/toasts
import ./draft
import ./drawing { Drawing }
import ./jobs { Job }
import ./layout { Layout }
import ./narration
import ./offers
import ./play
import ./saved_shelf

pub view Builder() {
  <dialog.Dialog
    class="builder"
    aria-label="Build a yard"
    on.close={if draft.held is none { draft.close() } else { draft.let_go() }}
  >
    <header class="top-bar dark">
      <h2>"Build a yard"</h2>
      <button class="ghost" on.click={copy_this_yard()}>
        <Icon name={icons.copy_plus}/>"Copy this yard"
      </button>
      <button class="ghost" disabled={not draft.can_undo} on.click={draft.take_back()}>
        <Icon name={icons.undo_2}/>"Undo"
      </button>
      <button class="ghost icon" aria-label="Close" on.click={draft.close()}>
        <Icon name={icons.x}/>
      </button>
    </header>
    <div class="bench">
      <Drawing/>
      <div class="kit">
        <p role="status" class="guidance" class.objection={draft.objection is not none}>
          {draft.objection else advice()}
        </p>
        if draft.held is some(car) { <CarTools car={car}/> } else { <SidingTools/> }
        <WordPicker/>
      </div>
    </div>
    <footer class="bottom-bar">
      <Finding/>
      <Sharing/>
    </footer>
  </dialog.Dialog>
}

fn copy_this_yard() {
  draft.replace_with(Layout.copied_from(play.level.puzzle.start), saved_shelf.given_name(play.job))
}

fn advice() -> Text {
  car = draft.held
    else return "Press a sign to choose its siding, and pick words for it. Press a car to move or remove it."
  "Press the place where {car} should go, or move it with the arrow keys."
}

view CarTools(car: Text) {
  <div class="tools" role="group" aria-label="Car">
    <button on.click={draft.remove_car(car)}><Icon name={icons.trash_2}/>"Remove {car}"</button>
    <button on.click={draft.let_go()}><Icon name={icons.check}/>"Leave it there"</button>
  </div>
}

// These stay enabled at a limit, so that a press can say why it's refused.
view SidingTools() {
  live letter = narration.letter(draft.siding)

  <div class="tools" role="group" aria-label="Sidings">
    <button on.click={draft.make(:shorten(draft.siding))}>
      <Icon name={icons.minus}/>"Shorten {@letter}"
    </button>
    <button on.click={draft.make(:lengthen(draft.siding))}>
      <Icon name={icons.plus}/>"Lengthen {@letter}"
    </button>
    <button on.click={draft.make(:remove_siding(draft.siding))}>
      <Icon name={icons.trash_2}/>"Remove {@letter}"
    </button>
    <button on.click={draft.add_siding()}><Icon name={icons.split}/>"Add a siding"</button>
  </div>
}

view WordPicker() {
  var typed = ""
  live label = "Add a car to siding {narration.letter(draft.siding)}"

  <div class="picker">
    <combobox.Combobox
      aria-label={@label}
      placeholder={@label}
      autocapitalize="characters"
      spellcheck="false"
      mode={:always_open}
      text={@typed}
      options={offers.matching(@typed, draft.layout.cars())}
      no_options="No word in the list begins like that."
      popup_label="Words"
      on.input={@typed = value}
      on.pick={if draft.make(:add_car(value.word, draft.siding)) { @typed = "" }}
    >
      view row(offer) {
        <b class.taken={offer.is_taken}>{offer.word}</b>
        if offer.is_taken {
          <small>"in the yard"</small>
        } else if not offer.compounds.is_empty() {
          <small class="makes">{offer.compounds.join(", ").lower_ascii()}</small>
        }
      }
    </combobox.Combobox>
  </div>
}

view Finding() {
  (headline, detail) = narration.finding(draft.verdict)

  <p role="status" class="finding" class.clearable={draft.verdict is :clearable(_)}>
    <strong>{headline}</strong>
    " "
    <small>{detail}</small>
  </p>
}

fn play_draft() {
  found = draft.verdict.puzzle() else return
  saved_shelf.keep_card(draft.layout, found.par(), draft.name)
  draft.close()
  play.open(:own(draft.layout))
}

view Sharing() {
  var was_refused = false
  var page = "{browser.window.origin}{browser.window.location.pathname}"
  live is_clearable = draft.verdict is :clearable(_)
  live link = "{@page}{Job.own(draft.layout).link(draft.name)}"

  action copy_link() {
    skip if running

    @was_refused = not await Clipboard.write(@link)
    if not @was_refused { toasts.show("The link has been copied.", kind: :success) }
  }

  <div class="sharing">
    <input
      aria-label="Name"
      placeholder="Name (optional)"
      autocomplete="off"
      value={draft.name}
      on.input={draft.rename(value)}
    />
    <button disabled={not @is_clearable} on.click={copy_link()}>
      <Icon name={icons.link}/>"Copy link"
    </button>
    <button class="primary" disabled={not @is_clearable} on.click={play_draft()}>"Play"</button>
    if @was_refused and @is_clearable {
      <label>
        "This browser wouldn't copy the link, so here it is." <input readonly value={@link}/>
      </label>
    }
  </div>
}
