// What the player does to a day. An order, a call and a taking back are each a move.

pub type Kind = order | call | take_back

// `field` is where the bus is heading afterward.
pub data Move { second: Int, kind: Kind, group: Size, field: Size }
