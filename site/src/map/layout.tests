import ../rules/world { World }

test "no two tags overlap, even when the whole tour drives to one field" {
  var day = Day(Frozen.of(World(1)))
  for group in 0..group_count { _ = day.order(group, day.world.atlas.fields()[23]) }
  for second in 0..16_000 by 400 {
    day.run_until(second)
    layout = Layout(day, Camera { width: 1008.0, height: 616.0 })
    for later, a in layout.tags {
      for b in layout.tags[..later] {
        expect (a.center.x - b.center.x).abs() >= 23.9 or (a.center.y - b.center.y).abs() >= 15.9
      }
    }
  }
}
