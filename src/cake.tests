expect [16, 17, 0, 1, 2].map(spot => feel(Spot(spot), 0)) == [:crumbs, :bump, :bean, :bump, :crumbs]
expect possible_spots([Probe { spot: 17, felt: :bump }]) == [0, 16]
expect located([Probe { spot: 17, felt: :bump }]) is none
expect located([Probe { spot: 17, felt: :bump }, Probe { spot: 2, felt: :crumbs }]) is none
expect located([Probe { spot: 17, felt: :bump }, Probe { spot: 1, felt: :crumbs }]) == 16
expect best_probes([]) == ring.all_spots
expect best_probes([Probe { spot: 17, felt: :bump }]) == [0, 1, 15, 16]
expect best_probes([Probe { spot: 17, felt: :crumbs }]) == ring.all_spots[2..15]

test "every cake has four to six spots of each topping" (seed: Int) {
  var rng = random.new(seed)
  toppings = bake(edit rng).toppings
  for kind in Topping.all { expect 4 <= toppings.count(topping => topping == kind) <= 6 }
}

test "the bean can be baked into any spot" {
  var rng = random.new(1), beans = Set<Spot>()
  for _ in 0..300 { _ = beans.add(bake(edit rng).bean) }
  expect beans.size == spot_count
}

test "a computer guest follows up a bump, and finds the bean" (seed: Int, bean: Spot) {
  var rng = random.new(seed)
  cake = Cake([Topping.cherry; spot_count], bean)
  first = cake.probe(ring.clockwise(bean, each(-1, 1)))
  expect located([first, cake.probe(next_probe([first], edit rng))]) == bean
}

test "a computer guest's second probe covers new ground" (seed: Int, spot: Spot) {
  var rng = random.new(seed)
  first = Probe { spot, felt: :crumbs }
  second = Probe { spot: next_probe([first], edit rng), felt: :crumbs }
  expect possible_spots([first, second]).size == spot_count - 6
}

test "a computer guest tries each of the best probes about as often, and no other" {
  probes: List<Probe> =
    each([], [Probe { spot: 4, felt: :bump }], [Probe { spot: 17, felt: :crumbs }])
  best = best_probes(probes)
  var rng = random.new(1), tries = [0; spot_count]
  for _ in 0..400 * best.size { tries[next_probe(probes, edit rng)] += 1 }
  for spot in ring.all_spots {
    expect if best.has(spot) { 320 < tries[spot] < 480 } else { tries[spot] == 0 }
  }
}
