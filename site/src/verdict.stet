// What the builder says about a layout, which also decides whether its link opens.
import ./generator { Scale }
import ./layout { Layout, max_cars }
import ./puzzle { Puzzle }
import ./solver
import ./yard { Yard }

pub const min_cars = 2

// An easier built yard would tick off the whole Word list for nothing.
pub const least_par_to_tick: Int = Scale.small.least_par

// The solver has a digit for each car of any layout that can be built.
claim max_cars <= solver.max_digits

pub type Verdict = too_few_cars | no_order | no_way | clearable(Puzzle)

pub fn Verdict.of(layout: Layout) -> Verdict {
  claim (result is :too_few_cars) == (layout.cars().size < 2)

  // The way that was found clears just the yard that was built, with its cars at the mouths.
  claim if result is :clearable(found) {
    found.start.train.is_empty()
      and found.start.sidings.size == layout.tracks.size
      and every i, siding in found.start.sidings {
        siding.length == layout.tracks[i].length
          and siding.cars == layout.tracks[i].cars
          and siding.slack == siding.length - siding.cars.size
      }
  }

  if layout.cars().size < min_cars { return :too_few_cars }
  start = Yard.of(layout.sidings()) else panic("a layout's cars fit in its sidings")
  if not solver.has_an_order(start) { return :no_order }
  if solver.is_too_cramped(start) { return :no_way }
  solution = solver.solve(start) else return :no_way
  :clearable(Puzzle.checked(start, solution) else panic("the search's answer is wrong"))
}

pub fn Verdict.puzzle(self) -> Puzzle? {
  if self is :clearable(found) { found } else { none }
}
