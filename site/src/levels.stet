// The numbered yards. They're solved as the page is built, so one with no answer stops the build.
import ./puzzle { Puzzle }
import ./solver
import ./yard { Move, Yard }

pub data Level { name: Text, puzzle: Puzzle, advice: Text }

data Draft { name: Text, layout: Text, advice: Text, solution: List<Move> }

pub const count: Int = drafts.size

const drafts: List<Draft> = [
  draft(
    "First Coupling",
    "work shop _ | fire _ | house _",
    "Cars couple only if they make a compound word. Gather all four: press siding B to fetch FIRE.",
  ),
  draft(
    "Teatime Halt",
    "cup walk | tea cake | _",
    "TEACAKE is a fine word, but where would CUP go? Some trains have to be broken apart.",
  ),
  draft(
    "Harbor Sidings",
    "yard moon light | _ _ | boat house",
    "Order matters. BOATHOUSE and HOUSEBOAT both couple, but only one of them helps.",
  ),
  draft(
    "Sleepy Hollow",
    "mark sun | day dream _ | land",
    "The engine can push anything, so you can park a car against any other.",
  ),
  draft(
    "Miller's Spur",
    "wind note _ _ | book mill | wood worm _",
    "Work out the whole train before you move. Which word can't follow any other?",
  ),
  draft(
    "Pinewood Camp",
    "yard _ _ | fly paper | camp back fire",
    "Cars only join the back of the train, so the front one has to be dug out first.",
  ),
  draft(
    "Four Lamps Junction",
    "board head | card lamp | egg post | _",
    "There's one free place in the whole yard. The engine itself can hold a car or two.",
  ),
  draft(
    "Carpenter's Cut",
    "time sand day | work top paper | table _ _",
    "Coupled cars move in one trip, so it pays to build pieces of the train in the sidings.",
  ),
  draft(
    "Pier Head",
    "boat house _ | sea | wheel horse | pin hair _",
    "A full siding takes no more cars, but a train can still couple to what's in it.",
  ),
  draft(
    "Wet Weather Wharf",
    "side back water | _ _ | road rail hand | rain fall",
    "Not everything that's coupled belongs together.",
  ),
  draft(
    "The Tangle",
    "work book house _ | tea shop | play horse",
    "These seven cars make twelve compounds, and only one whole train.",
  ),
  draft(
    "Land's End",
    "wind pipe | shell sea bag tail | _ | fish line",
    "The end of the line: eight cars, and one free place.",
  ),
]

fn draft(name: Str, layout: Str, advice: Str) -> Draft {
  solution = solver.solve(lay_out(layout)) else panic("a level can't be cleared")
  Draft { name, layout, advice, solution }
}

fn lay_out(layout: Str) -> Yard {
  yard.parse(layout) else panic("a level's layout isn't a yard")
}

// Numbers count from 1, as the player sees them.
pub fn numbered(number: Int) -> Level {
  entry = drafts[number - 1]
  checked =
    Puzzle.checked(lay_out(entry.layout), entry.solution) else panic("a level's answer is wrong")
  Level { name: entry.name, advice: entry.advice, puzzle: checked }
}
