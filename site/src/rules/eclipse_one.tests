// Eclipse 1, on which most tests of a day or of the page are played.
import ./day { Day }
import ./moves { Move }
import ./world { World }

// Its places, from west to east. Farrow is a town, and the rest are fields.
pub const gorse_cove = 0
pub const clover_cove = 1
pub const farrow = 2
pub const plover_ridge = 5
pub const miller_acre = 12
pub const damson_wood = 13
pub const flint_glade = 14
pub const gannet_ridge = 16
pub const bramble_ridge = 17
pub const nettle_tor = 19
pub const teasel_tor = 20
pub const kiln_tor = 21
pub const yarrow_ridge = 22
pub const marten_pass = 23
pub const vesper_glade = 24
pub const pewter_acre = 27
pub const lark_tor = 32
pub const ember_meadow = 35
pub const anvil_glade = 39
pub const wren_farm = 45
pub const vetch_sands = 52
pub const fallow_sands = 53

// The second of the day at which the clock shows this time.
pub fn at(hour: Int, minute: Int, second: Int = 0) -> Int {
  ((hour - 8) * 60 + minute) * 60 + second
}

pub fn order_at(second: Int, group: Size, field: Size) -> Move {
  Move { second, kind: :order, group, field }
}

pub fn call_at(second: Int, group: Size, field: Size) -> Move {
  Move { second, kind: :call, group, field }
}

// The day as the rules alone play it, up to this second.
pub fn day_at(second: Int, moves: [Move] = []) -> Day {
  Day.replay(Frozen.of(World(1)), moves, second)
}
