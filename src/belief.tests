import ./fixtures { thirds }

const sweet_tooth: Appetite = [0, 0, 0, 0, 0, 0, 1, 1, 1, 1, 1, 1, 3, 3, 3, 3, 3, 3]

fn favorite_after(probes: [Probe], left: [Slice] = Slice.all) -> Slice {
  Belief.blank().given(probes).favorite(sweet_tooth, thirds, left)
}

test "a guest who knows nothing goes by toppings" {
  expect favorite_after([]) == :c
  expect favorite_after([], [:a, :b]) == :b
}

test "a guest who has found the bean gives up toppings for it" {
  expect favorite_after([Probe { spot: 2, felt: :bean }]) == :a
}

test "a bump on a cut line splits the chance, and toppings decide" {
  probes = [Probe { spot: 0, felt: :bump }]
  expect Slice.all.map(slice => Belief.blank().given(probes).percent(thirds, slice)) == [50, 0, 50]
  expect favorite_after(probes) == :c
}

test "a tie goes to the earlier slice" {
  expect Belief.blank().favorite([1; spot_count], thirds, [:b, :c]) == :b
}
