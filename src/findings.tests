fn ways_to_leave(probes: [Probe]) -> Int {
  all.filter(finding => finding.possible == left_by(probes)).sum(finding => Int(finding.ways))
}

test "wherever the bean is, the findings account for every way that a turn can go" {
  bean = each(ring.all_spots)
  expect all.sum(finding => if finding.possible[bean] { Int(finding.ways) } else { 0 }) == turn_ways
}

test "a guest finds the bean at once, after a bump, or with a lucky second probe" {
  // After crumbs at any of 15 spots, the bean's own spot is one of the best, unless it's two away.
  expect ways_to_leave([Probe { spot: 5, felt: :bean }]) == 52 + 2 * 52 + 13 * 4
}

test "crumbs at two spots can come in either order, but never at two that are close" {
  crumbs = Probe { spot: 0, felt: :crumbs }
  expect ways_to_leave([crumbs, Probe { spot: 3, felt: :crumbs }]) == 2 * 4
  expect ways_to_leave([crumbs, Probe { spot: 2, felt: :crumbs }]) == 0
}
