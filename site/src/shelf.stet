// What the player keeps about built yards, apart from their games and their stars.
import json { Json }
import ./first_list
import ./layout { Layout }
import ./verdict { Verdict }
import ./words

pub const max_name_size = 30

pub fn shortened(name: Str) -> Text {
  var kept = ""
  for letter in name.chars {
    if kept.char_count() == max_name_size { break }
    kept.push_char(letter)
  }

  kept
}

// A name that isn't the player's own came from a link.
pub data Name { text: Text, is_own: Bool }
Name is Json

// What's saved of a card under "Your yards". A search can take a second, so this keeps its par.
// `compound_count` is how many compounds its cars made then. The first-list page didn't save that.
pub data SavedCard { code: Text, par: Int, compound_count: Int? = none }
SavedCard is Json

pub fn SavedCard.of(built: Layout, par: Int) -> SavedCard {
  SavedCard { code: built.code(), par, compound_count: words.among(built.cars()).size }
}

// The list only grows, so a par stands until its cars make more compounds than they did.
pub fn SavedCard.is_stale(self) -> Bool {
  cars = Layout.parse(@code)?.cars() else return false
  words.among(cars).size != (@compound_count else first_list.among(cars).size)
}

fn SavedCard.refreshed(self) -> SavedCard {
  claim result.code == @code
  claim if not @is_stale() { result == self }
  claim if @is_stale()
      and Layout.parse(@code) is some(built)
      and Verdict.of(built) is :clearable(found) {
    result.par == found.solution.size
  }

  if not @is_stale() { return self }
  built = Layout.parse(@code) else return self
  found = Verdict.of(built).puzzle() else return self
  SavedCard { ..SavedCard.of(built, found.par()), code: @code }
}

// The newest card is first, and `names` is keyed by a job's code.
pub data Shelf { cards: List<SavedCard> = [], names: Map<Text, Name> = Map() }
Shelf is Json

pub fn Shelf.name(self, code: Str) -> Text? { @names.get(code)?.text }

pub fn Shelf.take_name_from_link(edit self, code: Str, name: Str) {
  // The player's own name comes before a link's, and a link renames no other yard.
  claim every other, was in old @names {
    if was.is_own or other != code { @names.get(other) == was }
  }

  if name.is_blank() or @names.get(code)?.is_own == true { return }
  @names[code] = Name { text: name, is_own: false }
}

pub fn Shelf.has_card(self, code: Str) -> Bool { @cards.any(it => it.code == code) }

// A blank name leaves the yard with none.
pub fn Shelf.keep(edit self, card: SavedCard, name: Str) {
  // The yard has one card, at the front, and no other yard loses its card, its place or its name.
  claim @cards == [card] + (old @cards).filter(it => it.code != card.code)
  claim every other: Text {
    other == card.code or @names.get(other) == (old @names).get(other)
  }

  claim name.is_blank() or @names.get(card.code) == Name { text: name, is_own: true }

  @remove_card(card.code)
  @cards.insert(0, card)
  if name.is_blank() {
    _ = @names.swap_remove(card.code)
  } else {
    @names[card.code] = Name { text: name, is_own: true }
  }
}

pub fn Shelf.refresh_pars(edit self) {
  // No yard loses its card, its place or its name.
  claim @cards.map(it => it.code) == (old @cards).map(it => it.code)
  claim identical(@names, old @names)

  @cards = @cards.map(it => it.refreshed())
}

pub fn Shelf.remove_card(edit self, code: Str) {
  claim @cards == (old @cards).filter(it => it.code != code) and identical(@names, old @names)

  @cards.retain(it => it.code != code)
}

pub fn Shelf.put_back(edit self, card: SavedCard, place: Int) {
  require 0 <= place <= @cards.size
  claim if not (old self).has_card(card.code) { @cards.get(place) == card }

  // No yard gets a second card, and no other card or name is touched.
  claim @cards.count(it => it.code == card.code)
    == max(1, (old @cards).count(it => it.code == card.code))
  claim @cards.filter(it => it.code != card.code) == (old @cards).filter(it => it.code != card.code)
  claim identical(@names, old @names)

  if not @has_card(card.code) { @cards.insert(place, card) }
}
