// The twenty groups on the tour, and where the brochure sends them.
import random { Rng }
import ./atlas { Atlas }
import ./bus { Gear }

pub const group_count = 20

const roster: [(Str, Gear)] = [
  ("The Umbraphiles", :telescopes),
  ("Year Six Science Club", :binoculars),
  ("Corona Cartographers", :observatory),
  ("The Night Shift", :cameras),
  ("Baily's Beadworkers", :telescopes),
  ("Retired Lighthouse Keepers", :binoculars),
  ("The Long Exposures", :cameras),
  ("Saros 136 Reunion", :telescopes),
  ("University Solar Lab", :observatory),
  ("The Honeymooners", :binoculars),
  ("Shutterbugs Anonymous", :cameras),
  ("Mirror Grinders' Guild", :telescopes),
  ("The Okafor Family", :binoculars),
  ("Shadow Band Brass Band", :cameras),
  ("Prominence Society", :telescopes),
  ("Royal Eclipse Expedition", :observatory),
  ("Puzzled Birdwatchers", :binoculars),
  ("The Diamond Ringers", :cameras),
  ("Third Time Lucky Club", :telescopes),
  ("Plein Air Painters", :cameras),
]

pub data Group { name: Text, gear: Gear, start: Size, booked: Size }

// The groups come back in order from west to east, which is the order that the shadow reaches them.
pub fn gather(edit rng: Rng, atlas: Atlas) -> List<Group> {
  var members = roster.map(member => member)
  rng.shuffle(edit members)

  var groups = List<Group>()
  for index, (name, gear) in members {
    start = (2 * index + 1) * atlas.places.size / (2 * group_count)
    groups.push(Group { name, gear, start, booked: book(atlas, start, groups) })
  }

  groups.sort_by(group => atlas.places[group.booked].station.along)
  groups
}

// The brochure was printed a year ago. It picks a field nearby that's close to the center line.
fn book(atlas: Atlas, start: Size, others: [Group]) -> Size {
  vacant = atlas.fields().filter(field => {
    field != start and others.count(group => group.booked == field) < 2
  })

  vacant.min_by(
    field => atlas.distance(start, field) + 2 * atlas.places[field].station.across.abs()
  ) else panic("there are more spaces than groups")
}
