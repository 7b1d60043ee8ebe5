import ../rules/eclipse_one { day_at, pewter_acre }
import ../rules/world { World }

test "no two tags overlap, even when the whole tour drives to one field" {
  var day = day_at(0)
  for group in 0..group_count { _ = day.order(group, pewter_acre) }
  for second in 0..16_000 by 400 {
    day.run_until(second)
    layout = Layout(day, Camera { width: 1008.0, height: 616.0 })
    for later, a in layout.tags {
      for b in layout.tags[..later] {
        expect (a.center.x - b.center.x).abs() >= 23.9 or (a.center.y - b.center.y).abs() >= 15.9
      }
    }
  }
}

// The middles of a bus, of its wheels and of its outline's four sides, for a `unit` of 1.
const bus_parts = [
  (0.0, 0.0), (-6.9, 7.6), (6.9, 7.6), (-6.9, 9.4), (6.9, 9.4),
  (-11.5, 0.0), (11.5, 0.0), (0.0, -7.0), (0.0, 7.0),
]

test "in a crowd, each part of a bus means that bus or one over it, and never a field" {
  var day = day_at(0)
  for group in 0..group_count { _ = day.order(group, pewter_acre) }
  for second in 0..16_000 by 800 {
    day.run_until(second)
    for width in [320.0, 1008.0, 1600.0] {
      layout = Layout(day, Camera { width, height: width * 0.6 })
      for group, tag in layout.tags {
        for (x, y) in bus_parts {
          pixel = tag.center + point(x, y) * layout.unit
          expect layout.group_at(pixel) is some(found) and found >= group
          expect layout.field_at(pixel) is none
        }

        expect layout.group_at(tag.center) == group
      }
    }
  }
}

test "where fields overlap on a small map, a pixel means the one that's drawn last" {
  layout = Layout(Day(Frozen.of(World(each(1, 12, 42)))), Camera { width: 320.0, height: 110.0 })
  var overlaps = 0
  for x in 0..320 {
    for y in 0..110 {
      pixel = point(F64(x), F64(y))
      drawn = layout.fields.filter(field => distance(layout.places[field], pixel) <= 7.5)
      if drawn.is_empty() or layout.group_at(pixel) is not none { continue }
      expect layout.field_at(pixel) == drawn.last()
      if drawn.size > 1 { overlaps += 1 }
    }
  }

  expect overlaps > 0
}
