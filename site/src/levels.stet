// The numbered yards. They're solved as the page is built, so one with no answer stops the build.
import ./puzzle { Puzzle }
import ./yard

pub data Level { name: Text, puzzle: Puzzle, advice: Text }

pub const levels: List<Level> = [
  level(
    "First Coupling",
    "work shop _ | fire _ | house _",
    "Cars couple only if they make a compound word. Gather all four: press siding B to fetch FIRE.",
  ),
  level(
    "Teatime Halt",
    "cup walk | tea cake | _",
    "TEACAKE is a fine word, but where would CUP go? Some trains have to be broken apart.",
  ),
  level(
    "Harbor Sidings",
    "yard moon light | _ _ | boat house",
    "Order matters. BOATHOUSE and HOUSEBOAT both couple, but only one of them helps.",
  ),
  level(
    "Sleepy Hollow",
    "mark sun | day dream _ | land",
    "The engine can push anything, so you can park a car against any other.",
  ),
  level(
    "Miller's Spur",
    "wind note _ _ | book mill | wood worm _",
    "Work out the whole train before you move. Which word can't follow any other?",
  ),
  level(
    "Pinewood Camp",
    "yard _ _ | fly paper | camp back fire",
    "Cars only join the back of the train, so the front one has to be dug out first.",
  ),
  level(
    "Four Lamps Junction",
    "board head | card lamp | egg post | _",
    "There's one free place in the whole yard. The engine itself can hold a car or two.",
  ),
  level(
    "Carpenter's Cut",
    "time sand day | work top paper | table _ _",
    "Coupled cars move in one trip, so it pays to build pieces of the train in the sidings.",
  ),
  level(
    "Pier Head",
    "boat house _ | sea | wheel horse | pin hair _",
    "A full siding takes no more cars, but a train can still couple to what's in it.",
  ),
  level(
    "Wet Weather Wharf",
    "side back water | _ _ | road rail hand | rain fall",
    "Not everything that's coupled belongs together.",
  ),
  level(
    "The Tangle",
    "work book house _ | tea shop | play horse",
    "These seven cars make twelve compounds, and only one whole train.",
  ),
  level(
    "Land's End",
    "wind pipe | shell sea bag tail | _ | fish line",
    "The end of the line: eight cars, and one free place.",
  ),
]

fn level(name: Str, layout: Str, advice: Str) -> Level {
  start = yard.parse(layout) else panic("a level's layout isn't a yard")
  Level { name, advice, puzzle: Puzzle.of(start) else panic("a level can't be cleared") }
}
