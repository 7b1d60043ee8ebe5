// What a group writes under its photograph.
import ../rules/day { Day }
import ../rules/log { Log, Sighting }
import ../rules/track { distance }
import ./sky { rain_cover }

type Story =
  | glory
  | rim
  | gaps
  | rushed
  | hauled_away
  | overcast
  | rain
  | crates
  | road
  | blind_road
  | missed

const remarks: [(Story, Str)] = [
  (:glory, "Nobody spoke. Then everybody did."),
  (:glory, "The birds went to bed, and so did our driver."),
  (:glory, "It has hair! Nobody told us that it has hair."),
  (:glory, "We're booking the next one tonight."),
  (:glory, "Venus at lunchtime. We may never get over it."),
  (:rim, "Short, but the beads went on and on."),
  (:rim, "A diamond ring, the whole way through."),
  (:rim, "Who needs the center line?"),
  (:gaps, "We cheered at every gap."),
  (:gaps, "The clouds had some of it, and we had the rest."),
  (:gaps, "Half of us were shouting at a cloud."),
  (:rushed, "The last bolt went in after dark."),
  (:rushed, "We've never unpacked so fast, and it wasn't enough."),
  (:rushed, "Better late than never."),
  (:hauled_away, "Who packs up in the middle of totality?"),
  (:overcast, "It got dark. It got light again."),
  (:overcast, "We're told that it was directly behind that cloud."),
  (:overcast, "A very fine view of the underside of the weather."),
  (:overcast, "The sandwiches were good."),
  (:rain, "It rained, and then it rained in the dark."),
  (:rain, "We saw the inside of an umbrella."),
  (:rain, "The lenses needed a wash anyway."),
  (:crates, "The gear was still in its crates."),
  (:crates, "We spent it looking for a wing nut."),
  (:road, "Taken through the window. We could have wept."),
  (:road, "There it was, over the traffic."),
  (:blind_road, "We spent it on the bus."),
  (:blind_road, "The driver put the headlights on, and that was that."),
  (:missed, "The shadow went by just across the hedge."),
]

// A group picks its remark by its number, so that neighbors don't say the same thing.
pub fn remark(log: Log, group: Size) -> Text {
  sighting = log.sighting else return ""
  fitting = remarks.filter(((story, _)) => story == story_of(log, sighting))
  fitting[group % fitting.size].1
}

fn story_of(log: Log, sighting: Sighting) -> Story {
  if log.seconds(:seen) > 0 {
    if log.runs[0].fate == :unready { return :rushed }
    if log.seconds(:unready) > 0 { return :hauled_away }
    if log.seconds(:clouded) > 0 { return :gaps }
    return if sighting.station.across.abs() > 78_000 { :rim } else { :glory }
  }

  if sighting.subject() == :sliver { return :missed }
  match sighting.pose {
    :on_the_road => if sighting.subject() == :corona { :road } else { :blind_road }
    :among_crates => :crates
    :unpacked => if sighting.cover > rain_cover { :rain } else { :overcast }
  }
}

pub fn whereabouts(day: Day, sighting: Sighting) -> Text {
  nearest = day.world.atlas.places.min_by(place => distance(place.at, sighting.at).ordered_bits())
    else panic("every continent has places")
  if sighting.pose == :on_the_road { "On the road near {nearest.name}" } else { nearest.name }
}

// What became of the group's darkness, such as "300 s seen, 44 s under cloud".
pub fn account(log: Log) -> Text {
  var parts: List<Text> = ["{log.seconds(:seen)} s seen"]
  if log.seconds(:clouded) > 0 { parts.push("{log.seconds(:clouded)} s under cloud") }
  if log.seconds(:unready) > 0 { parts.push("{log.seconds(:unready)} s not unpacked") }
  parts.join(", ")
}
