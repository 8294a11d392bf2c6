import ./layout { Layout }
import ./yard { Move, Yard }

// The code of a built yard that has as many cars as one can, and a par of 27.
pub const nine_cars = "own-4.box.bird.yard.wood-4.house-4.line.day.top.light"

pub fn yard_of(text: Str) -> Yard { yard.parse(text) else panic("that isn't a yard") }

pub fn trip(siding: Int, count: Int) -> Move { Move { siding, count } }

pub fn layout_of(code: Str) -> Layout { Layout.parse(code) else panic("that isn't a layout") }
