// A cake, its toppings, and what a knife feels in it.
import random { Rng }
import ./ring { Spot, spot_count }

pub table Topping | symbol: Str | title: Str {
  cherry          | "@"         | "cherry"
  almond          | "%"         | "almond"
  sugar           | "*"         | "sugar"
  orange          | "~"         | "orange"
}

pub type Toppings = [Topping; spot_count]

// Nothing changes a cake once it is made.
pub type Cake { pub readonly toppings: Toppings, pub readonly bean: Spot }

pub fn Cake.new(toppings: Toppings, bean: Spot) -> Cake { Cake { toppings, bean } }

// Toppings lie in patches, two of each kind, so that guests disagree about which side is best.
const patch_widths = [2, 2, 2, 2, 2, 2, 3, 3]

pub fn bake(edit rng: Rng) -> Cake {
  var kinds = Topping.all[..] + Topping.all, laid = List<Topping>()
  rng.shuffle(edit kinds)
  for patch, width in patch_widths { laid.grow_by(width, kinds[patch]) }

  turn = rng.below(spot_count)
  toppings: Toppings = ring.per_spot(spot => laid[(spot + turn) % spot_count])
  Cake(toppings, rng.below(spot_count))
}

pub type Feel = bean | bump | crumbs

// What a knife at `spot` would feel if the bean were at `bean`.
pub fn feel(spot: Spot, bean: Spot) -> Feel {
  claim (result == :bean) == (spot == bean)
  claim (result == :bump) == (ring.clockwise(spot, 1) == bean or ring.clockwise(bean, 1) == spot)

  apart = (spot - bean).abs()
  if apart == 0 { :bean } else if apart == 1 or apart == spot_count - 1 { :bump } else { :crumbs }
}

pub data Probe { spot: Spot, felt: Feel }

pub fn Cake.probe(self, spot: Spot) -> Probe {
  claim result.spot == spot and result.felt == feel(spot, @bean)

  Probe { spot, felt: feel(spot, @bean) }
}

// Whether the bean could be at this spot, as far as these probes can tell.
pub fn allows(probes: [Probe], bean: Spot) -> Bool {
  claim result == every probe in probes { probe.felt == feel(probe.spot, bean) }

  probes.all(probe => probe.felt == feel(probe.spot, bean))
}

pub fn possible_spots(probes: [Probe]) -> List<Spot> {
  claim every spot: Spot { result.has(spot) == allows(probes, spot) }

  ring.all_spots.filter(spot => allows(probes, spot))
}

// Returns the bean's spot if the probes leave only one.
pub fn located(probes: [Probe]) -> Spot? {
  // Nobody is told that they've found the bean while it could be somewhere else.
  claim if result is some(found) {
    every spot: Spot { allows(probes, spot) == (spot == found) }
  }

  // And whoever has only one spot left has found it.
  claim every spot: Spot {
    result == spot or any other: Spot { allows(probes, other) != (other == spot) }
  }

  if possible_spots(probes) is [spot] { spot } else { none }
}

// The spots that leave the fewest possible spots, if a probe there goes badly.
pub fn best_probes(probes: [Probe]) -> List<Spot> {
  claim every spot: Spot { result.has(spot) == is_best_probe(probes, spot) }

  possible = possible_spots(probes)
  at_worst = ring.per_spot(spot => most_left(possible, spot))
  fewest = at_worst.min()
  ring.all_spots.filter(spot => at_worst[spot] == fewest)
}

// A computer guest's next probe, which is equally likely to be any of the best.
pub fn next_probe(probes: [Probe], edit rng: Rng) -> Spot {
  claim is_best_probe(probes, result)

  best = best_probes(probes)

  // Drawing from `best` would be as fair, but it rolls the dice differently, and so would change
  // the party that each seed gives.
  var spots = copy ring.all_spots
  rng.shuffle(edit spots)
  spots.first_where(spot => best.has(spot)) else panic("some spot is best")
}

pub spec fn is_best_probe(probes: [Probe], spot: Spot) -> Bool {
  opaque
  possible = possible_spots(probes)
  every other: Spot { most_left(possible, spot) <= most_left(possible, other) }
}

// Whether a computer guest who may make that many probes could have made just these.
pub spec fn is_usual_turn(probes: [Probe], allowed: Int) -> Bool {
  opaque
  (probes.size == allowed or probes.size < allowed and located(probes) is not none)
    and every made in 0..probes.size {
      located(probes[..made]) is none and is_best_probe(probes[..made], probes[made].spot)
    }
}

fn most_left(possible: [Spot], spot: Spot) -> Int {
  var most = 0
  for felt in Feel.all {
    most = max(most, possible.count(bean => feel(spot, bean) == felt))
  }

  most
}
