// The built-in list, so that nobody has to guess what counts as a compound.
import widgets/tabs
import ./play
import ./saved_stars
import ./words

table Scope  | title: Str {
  this_yard  | "In this yard"
  whole_list | "The whole list"
}

pub view WordList() {
  var scope = Scope.this_yard
  live listed = match @scope {
    :this_yard => words.among(play.game.settled.roster)
    :whole_list => words.compounds
  }

  live delivered = @listed.count(it => saved_stars.log.delivered.has(it.spelling()))

  <tabs.Tabs
    id="scope"
    aria-label="Which compounds"
    items={Scope.all}
    selected={@scope}
    on.select={@scope = value}
  >
    view label(choice) { {choice.title} }
  </tabs.Tabs>
  <tabs.Panel id="scope">
    <p>"Your trains have delivered {@delivered} of these {@listed.size} compounds."</p>
    <ul class="compounds">
      for compound in @listed.sorted_by(it => it.spelling()) key compound.spelling() {
        is_delivered = saved_stars.log.delivered.has(compound.spelling())
        <li class.delivered={is_delivered}>
          <b>{compound.front.lower_ascii()}</b>
          {compound.back.lower_ascii()}
          if is_delivered { " ✓" }
        </li>
      }
    </ul>
  </tabs.Panel>
}
