// The numbered yards. They're solved as the page is built, so one with no answer stops the build.
import ./puzzle { Puzzle }
import ./solver
import ./yard { Move, Yard }

pub data Level { name: Text, puzzle: Puzzle, advice: Text }

data SolvedLevel { name: Text, layout: Text, advice: Text, solution: List<Move> }

pub const count: Int = solved_levels.size

const solved_levels: List<SolvedLevel> = [
  solved(
    "First Coupling",
    "work shop _ | fire _ | house _",
    "Cars couple only if they make a compound word. Gather all four: press siding B to fetch FIRE.",
  ),
  solved(
    "Teatime Halt",
    "cup walk | tea cake | _",
    "TEACAKE is a fine word, but where would CUP go? Some trains have to be broken apart.",
  ),
  solved(
    "Harbor Sidings",
    "yard moon light | _ _ | boat house",
    "Order matters. BOATHOUSE and HOUSEBOAT both couple, but only one of them helps.",
  ),
  solved(
    "Sleepy Hollow",
    "mark sun | day dream _ | land",
    "The engine can push anything, so you can park a car against any other.",
  ),
  solved(
    "Miller's Spur",
    "wind note _ _ | book mill | wood worm _",
    "Work out the whole train before you move. Which word can't follow any other?",
  ),
  solved(
    "Pinewood Camp",
    "yard _ _ | fly paper | camp back fire",
    "Cars only join the back of the train, so the front one has to be dug out first.",
  ),
  solved(
    "Four Lamps Junction",
    "board head | card lamp | egg post | _",
    "There's one free place in the whole yard. The engine itself can hold a car or two.",
  ),
  solved(
    "Carpenter's Cut",
    "time sand day | work top paper | table _ _",
    "Coupled cars move in one trip, so it pays to build pieces of the train in the sidings.",
  ),
  solved(
    "Pier Head",
    "boat house _ | sea | wheel horse | pin hair _",
    "A full siding takes no more cars, but a train can still couple to what's in it.",
  ),
  solved(
    "Wet Weather Wharf",
    "side back water | _ _ | road rail hand | rain fall",
    "Not everything that's coupled belongs together.",
  ),
  solved(
    "The Tangle",
    "work book house _ | tea shop | play horse",
    "These seven cars make twelve compounds, and only one whole train.",
  ),
  solved(
    "Land's End",
    "wind pipe | shell sea bag tail | _ | fish line",
    "The end of the line: eight cars, and one free place.",
  ),
]

fn solved(name: Str, layout: Str, advice: Str) -> SolvedLevel {
  solution = solver.solve(lay_out(layout)) else panic("a level can't be cleared")
  SolvedLevel { name, layout, advice, solution }
}

fn lay_out(layout: Str) -> Yard {
  yard.parse(layout) else panic("a level's layout isn't a yard")
}

// Numbers count from 1, as the player sees them.
pub fn numbered(number: Int) -> Level {
  entry = solved_levels[number - 1]
  checked =
    Puzzle.checked(lay_out(entry.layout), entry.solution) else panic("a level's answer is wrong")
  Level { name: entry.name, advice: entry.advice, puzzle: checked }
}
