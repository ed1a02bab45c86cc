import ./fixtures { scene_with, sliver }

expect scene_with(0).order() == [1, 2, 0]
expect scene_with(1).order() == [2, 0, 1]
expect slices_left([:b]) == [:a, :c]

test "a trusting guest takes a sliver that toppings alone would never sell" {
  expect scene_with(0).unread_pick(1, [], sliver, Slice.all) == :c
  expect scene_with(0).pick(1, [], sliver, Slice.all) == :a
}

test "a wary guest leaves it" { expect scene_with(0).pick(2, [], sliver, Slice.all) == :c }

test "so does a trusting guest who has probed it" {
  expect scene_with(0).pick(1, [Probe { spot: 1, felt: :crumbs }], sliver, Slice.all) == :c
}

test "a cutter isn't fooled by their own cut" {
  expect scene_with(1).belief(1, [], sliver) == Belief.blank()
}
