import random
import ./cake { Cake, Feel }
import ./fixtures { Stubborn, scene_with, toppings }
import ./guests { seats }
import ./party { Party }
import ./reading { Trust }
import ./round

// A table and a cake from a real party, for the player to cut.
fn dealt(seed: Int, trust: [Trust; seat_count]) -> (Scene, Cake) {
  var rng = random.new(seed)
  baked = cake.bake(edit rng)
  (Scene { guests: Party(seed).guests, toppings: baked.toppings, cutter: player, trust }, baked)
}

// What follows is "A forecast" in NOTES.md, worked out in floats, one probe and one pick at a time.

fn plain_best_probes(probes: [Probe]) -> List<Spot> {
  worst = ring.all_spots.map(spot => {
    left = Feel.all.map(felt => cake.possible_spots(probes + [Probe { spot, felt }]).size)
    max(left[0], max(left[1], left[2]))
  })

  ring.all_spots.filter(spot => worst.all(other => worst[spot] <= other))
}

// Each way that a chooser's turn with the knife can go on from these probes, and its chance.
fn plain_turns(baked: Cake, probes: [Probe], chance: F64) -> List<(List<Probe>, F64)> {
  if probes.size == 2 or cake.possible_spots(probes).size == 1 { return [(copy probes, chance)] }
  spots = plain_best_probes(probes)
  spots.flat_map(spot => plain_turns(baked, probes + [baked.probe(spot)], chance / F64(spots.size)))
}

data PlainForecast { gets: [[F64; 3]; 3], crown: F64, points: F64, fooled: F64 }

fn plain_forecast(scene: Scene, probes: [Probe], cut: Cut) -> PlainForecast {
  var plain = PlainForecast { gets: [[0.0; 3]; 3], crown: 0.0, points: 0.0, fooled: 0.0 }
  beans = cake.possible_spots(probes)
  for bean in beans {
    turns = plain_turns(Cake(scene.toppings, bean), [], 1.0)
    is_fooled = reading.trust_after(50, scene.appetite(player), cut, bean) == 25
    for first in Slice.all {
      first_chance = turns.sum(((felt, chance)) => {
        if scene.pick(1, felt, cut, Slice.all) == first { chance } else { 0.0 }
      })

      for (felt, turn_chance) in turns {
        second = scene.pick(2, felt, cut, slices_left([first]))
        mine = slices_left([first, second])[0]
        chance = first_chance * turn_chance / F64(beans.size)
        for seat, slice in [mine, first, second] { plain.gets[seat][Int(slice)] += chance }
        crown = if cut.slice_at(bean) == mine { 1.0 } else { 0.0 }
        plain.crown += chance * crown
        plain.points += chance * (F64(scene.topping_points(player, cut, mine)) + 30.0 * crown)
        if is_fooled { plain.fooled += chance }
      }
    }
  }

  plain
}

// One way in the most that there can be is far more than this margin for the floats.
fn Fraction.is_near(self, plain: F64) -> Bool { (F64(@part) / F64(@whole) - plain).abs() < 1e-10 }

test "a forecast agrees with a plain version" (
  seed: Int,
  trust: [Trust; 3],
  spots: [Spot; 4],
  cut: Cut,
) {
  set_time_limit(120s)
  (scene, baked) = dealt(seed, trust)
  probes = spots.map(spot => baked.probe(spot))
  (forecast, plain) = (Forecast(scene, probes, cut), plain_forecast(scene, probes, cut))
  for seat in seats {
    for slice in Slice.all {
      expect forecast.chance_of_slice(seat, slice).is_near(plain.gets[seat][Int(slice)])
    }
  }

  expect forecast.chance_of_crown().is_near(plain.crown) and forecast.points().is_near(plain.points)
  if forecast.chance_of_fooling() is some(chance) {
    expect chance.is_near(plain.fooled)
  } else {
    expect plain.fooled == 0.0
  }
}

test "what really happens was forecast as possible" (
  seed: Int,
  trust: [Trust; 3],
  spots: [Spot; 4],
  cut: Cut,
) {
  (scene, baked) = dealt(seed, trust)
  var stubborn = Stubborn { spots, cut }
  rounds = List.filled_by(50, luck => round.play(scene, baked, edit stubborn, u64(luck)))
  forecast = Forecast(scene, rounds[0].probes[player], cut)
  for past in rounds {
    slices = [past.slice_of(0), past.slice_of(1), past.slice_of(2)]
    expect forecast.chance(outcome => (outcome.bean, outcome.slices) == (baked.bean, slices)).part
      > 0
  }
}

test "over many real cakes, each seat gets each slice about as often as was forecast" {
  // These probes leave 11 to 17, and slice B is a sliver among them.
  var stubborn = Stubborn { spots: [0, 3, 6, 8], cut: Cut { a: 3, b: 12, c: 14 } }
  var got = [[0; 3]; 3]
  rounds = List.filled_by(3500, luck => {
    round.play(scene_with(player), Cake(toppings, 10 + luck % 7), edit stubborn, u64(luck))
  })

  for past in rounds {
    for seat in seats { got[seat][Int(past.slice_of(seat))] += 1 }
  }

  forecast = Forecast(scene_with(player), rounds[0].probes[player], stubborn.cut)
  for seat in seats {
    for slice in Slice.all {
      chance = forecast.chance_of_slice(seat, slice)
      expect (got[seat][Int(slice)] - rounds.size * chance.part / chance.whole).abs() < 100
    }
  }
}

test "the best cut has the most points, and then the lowest spots" {
  (scene, baked) = dealt(each(0..4), [80, 90, 37])
  probes = [baked.probe(0), baked.probe(5)]
  ranked = ring.all_cuts().map(cut => {
    points = Forecast(scene, probes, cut).points()
    (-F64(points.part) / F64(points.whole), cut.a, cut.b, cut.c)
  })

  chosen = best(scene, probes, ring.all_cuts()).cut
  (_, a, b, c) = ranked.sorted()[0]
  expect chosen == Cut { a, b, c }
}
