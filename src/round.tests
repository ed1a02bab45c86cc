import ./fixtures { Stubborn, scene_with, sliver, toppings }

fn played(cutter: Seat, bean: Spot, seed: Int, edit player: Stubborn) -> Round {
  play(scene_with(cutter), Cake(toppings, bean), edit player, u64.wrap(seed))
}

// The slices that the guest had to choose from.
fn Round.offered(self, seat: Seat) -> List<Slice> { slices_left(@picks[..@turn_of(seat)]) }

test "the player is told their own probes, the cut and the picks, and nothing else" (seed: Int) {
  var player = Stubborn {}
  round = played(1, 10, seed, edit player)
  (first, second) = (Probe { spot: 0, felt: :crumbs }, Probe { spot: 3, felt: :crumbs })
  expect player.events == [
    :felt([first]),
    :felt([first, second]),
    :cut([first, second], round.cut),
    :picked(2, round.slice_of(2)),
    :picked(0, round.slice_of(0)),
    :picked(1, round.slice_of(1)),
  ]
}

test "what the player feels makes no difference to the computer guests" (seed: Int, bean: Spot) {
  cutter: Seat = each(guests.seats)
  var lucky = Stubborn { spots: [bean; 4] }
  var unlucky = Stubborn { spots: [ring.clockwise(bean, 9); 4] }
  (found, missed) =
    (played(cutter, bean, seed, edit lucky), played(cutter, bean, seed, edit unlucky))
  expect found.probes[1..] == missed.probes[1..]
  expect (found.plan, found.cut, found.picks) == (missed.plan, missed.cut, missed.picks)
}

// The rounds differ in where the bean is. The guest has to act alike for as long as they feel
// alike.
fn expect_no_peeking(seat: Seat, one: Round, other: Round) {
  for index, probe in one.probes[seat] {
    expect other.probes[seat][index].spot == probe.spot
    if other.probes[seat][index].felt != probe.felt { return }
  }

  if seat == one.scene.cutter { expect (one.plan, one.cut) == (other.plan, other.cut) }
  if one.cut == other.cut and one.offered(seat) == other.offered(seat) {
    expect one.slice_of(seat) == other.slice_of(seat)
  }
}

test "where Marta probes doesn't depend on whether Odile has found the bean" {
  var player = Stubborn {}
  seed = each(0..4)
  odiles_first = played(0, 0, seed, edit player).probes[1][0].spot
  found = played(0, odiles_first, seed, edit player)
  missed = played(0, ring.clockwise(odiles_first, 9), seed, edit player)
  expect (found.probes[1].size, missed.probes[1].size) == (1, 2)
  expect found.probes[2][0].spot == missed.probes[2][0].spot
}

test "a computer guest acts the same wherever the bean is, until their own knife can tell" {
  var player = Stubborn {}
  (cutter, seed) = (each(guests.seats), each(0..4))
  seat = each(1, 2)
  rounds = ring.all_spots.map(bean => played(cutter, bean, seed, edit player))
  for one in rounds {
    for other in rounds { expect_no_peeking(seat, one, other) }
  }
}

test "no two decisions in a cake roll the same dice" (luck: u64) {
  var rolls = Set<u64>()
  for seat in guests.seats {
    for probes_made in 0..=4 {
      var rng = dice(luck, seat, probes_made)
      expect rolls.add(rng.next())
    }
  }
}

test "the cutter gets four probes, and stops on finding the bean" {
  var player = Stubborn {}
  expect played(0, 13, 1, edit player).probes[0].size == 4
  expect played(0, 3, 1, edit player).probes[0].size == 2
}

test "the player's probes, cut and pick are the ones that count" (
  spots: [Spot; 4],
  cut: Cut,
  wanted: Slice,
  bean: Spot,
  seed: Int,
) {
  var player = Stubborn { spots, cut, wanted }
  cutter: Seat = each(guests.seats)
  round = played(cutter, bean, seed, edit player)
  probed = round.probes[guests.player].map(probe => probe.spot)
  expect probed == spots[..probed.size]
  if cutter == guests.player { expect round.cut == cut }
  if round.offered(guests.player).has(wanted) { expect round.slice_of(guests.player) == wanted }
}

// Works out a slice's value in floats, one spot at a time.
fn plain_value(round: Round, seat: Seat, slice: Slice) -> F64 {
  weights = round.scene.belief(seat, round.probes[seat], round.cut).weights
  total = weights.sum(weight => F64(weight))
  var value = 0.0
  for step in 0..round.cut.width(slice) {
    spot = (round.cut.start(slice) + step) % 18
    value += F64(round.scene.guests.tastes[seat].liking(round.cake.toppings[spot]))
    value += 30.0 * F64(weights[spot]) / total
  }

  value
}

test "any cake is shared out by the rules" (cutter: Seat, bean: Spot, cut: Cut, seed: Int) {
  var player = Stubborn { cut }
  round = played(cutter, bean, seed, edit player)
  expect round.offered(cutter) == [round.slice_of(cutter)]
  expect round.slice_of(round.crowned()) == round.cut.slice_at(bean)
  expect (round.plan is none) == (cutter == guests.player)
  for seat in guests.seats {
    expect 1 <= round.probes[seat].size <= if seat == cutter { 4 } else { 2 }
    if seat == guests.player { continue }
    got = plain_value(round, seat, round.slice_of(seat))
    expect round.offered(seat).all(slice => plain_value(round, seat, slice) <= got + 1e-9)
  }
}

test "a computer guest who has found the bean couldn't have scored more with another slice" {
  var player = Stubborn { cut: each(sliver, Cut { a: 5, b: 6, c: 7 }) }
  var finders = 0
  cutter: Seat = each(guests.seats)
  for bean in ring.all_spots {
    for seed in 0..4 {
      round = played(cutter, bean, seed, edit player)
      for seat in [1, 2].filter(seat => cake.located(round.probes[seat]) is not none) {
        finders += 1
        for slice in round.offered(seat) {
          crown = if slice == round.bean_slice() { 30 } else { 0 }
          expect round.scene.topping_points(seat, round.cut, slice) + crown <= round.points(seat)
        }
      }
    }
  }

  expect finders > 0
}
