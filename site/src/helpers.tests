import ./yard { Move, Yard }

pub fn yard_of(text: Str) -> Yard { yard.parse(text) else panic("that isn't a yard") }

pub fn trip(siding: Int, count: Int) -> Move { Move { siding, count } }
