// Names for an invented continent and the places on it.
import random { Rng }
import ./atlas { Scenery }

const continents = "Orrery Velmara Ansolde Tessaly Corvane Halcyra Merrow Iskandel Lunessa Pellam"

const towns = "Aldwick Brisport Caddon Dunmere Esker Farrow Gilling Harlow Ivory Jessop Kelmouth"

const fields = """
  Alder Anvil Badger Barley Beacon Bellow Bramble Candle Cinder Clover Copper Crane Curlew Damson
  Drover Ember Fallow Fennel Ferry Finch Flint Foxglove Gannet Gorse Harrow Hazel Heron Hob Juniper
  Kestrel Kiln Lantern Lark Linnet Mallow Marten Miller Nettle Otter Owl Pedlar Pewter Plover Quill
  Raven Rook Rowan Saffron Sedge Sorrel Sparrow Tansy Teasel Thistle Tinker Vesper Vetch Wicker
  Willow Wren Yarrow
  """

table endings(scenery: Scenery) -> Str {
  :shore    => "Sands Point Cove"
  :farmland => "Meadow Acre Farm"
  :forest   => "Glade Wood Hollow"
  :highland => "Ridge Tor Pass"
}

pub fn continent(edit rng: Rng) -> Text { shuffled(edit rng, continents)[0] }
pub fn for_towns(edit rng: Rng) -> List<Text> { shuffled(edit rng, towns) }
pub fn for_fields(edit rng: Rng) -> List<Text> { shuffled(edit rng, fields) }
pub fn ending(edit rng: Rng, scenery: Scenery) -> Text { shuffled(edit rng, endings(scenery))[0] }

fn shuffled(edit rng: Rng, words: Str) -> List<Text> {
  var list = List<Text>()
  for word in words.words() { list.push(word) }
  rng.shuffle(edit list)
  list
}
