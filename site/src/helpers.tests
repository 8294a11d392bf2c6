import ./layout { Layout }
import ./yard { Move, Yard }

pub fn yard_of(text: Str) -> Yard { yard.parse(text) else panic("that isn't a yard") }

pub fn trip(siding: Int, count: Int) -> Move { Move { siding, count } }

pub fn layout_of(code: Str) -> Layout { Layout.parse(code) else panic("that isn't a layout") }
