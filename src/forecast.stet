// What may come of a cut that the player is thinking of serving.
//
// A forecast is made from a scene and the player's own probes, so it can't peek. It counts equally
// likely ways in whole numbers, so it's exact.
part proofs/forecast

import ./belief
import ./cake { Probe }
import ./findings { Spots }
import ./fraction { Fraction }
import ./guests { Seat, player, rival_seats, seat_count }
import ./reading
import ./ring { Cut, Slice, Spot, per_slice, spot_count }
import ./round { Round }
import ./scene { Scene, chooser_probes, slices_left }
import ./tastes { crown_points }

// The player cuts, so these seats choose first and second.
const first_seat: Seat = rival_seats[0]
const second_seat: Seat = rival_seats[1]

// Where the bean is and which slice each seat gets, and in how many ways that can come about.
pub data Outcome { bean: Spot, slices: [Slice; seat_count], ways: Size }

pub data Forecast { scene: Scene, cut: Cut, outcomes: List<Outcome> }

// For each slice, and each spot that the bean may be at, how many of the ways that a guest's turn
// with the knife can go lead them to pick that slice.
type PickWays = [[Int; spot_count]; 3]

// Each way that the slices can go to the seats.
const sharings: List<[Slice; seat_count]> = [
  [:a, :b, :c],
  [:a, :c, :b],
  [:b, :a, :c],
  [:b, :c, :a],
  [:c, :a, :b],
  [:c, :b, :a],
]

pub fn Forecast.new(scene: Scene, probes: [Probe], cut: Cut) -> Forecast {
  require scene.cutter == player
  claim result.scene == scene and result.cut == cut

  // Nothing that could happen is left out.
  claim every bean: Spot {
    every slices in sharings {
      (first, second) = (slices[first_seat], slices[second_seat])
      if cake.allows(probes, bean)
          and may_pick(scene, first_seat, cut, Slice.all, bean, first)
          and may_pick(scene, second_seat, cut, slices_left([first]), bean, second) {
        includes(result.outcomes, bean, slices)
      }
    }
  }

  firsts_values = values_by_finding(scene, first_seat, cut)
  firsts = pick_ways(firsts_values, Slice.all)
  seconds_values = values_by_finding(scene, second_seat, cut)
  seconds = per_slice(taken => pick_ways(seconds_values, slices_left([taken])))

  Forecast { scene, cut, outcomes: combine(cake.possible_spots(probes), firsts, seconds) }
}

// Once the bean's spot is given, one guest's probes say nothing of the other's, so their ways
// multiply. The second guest's go by which slice the first has taken.
fn combine(beans: [Spot], firsts: PickWays, seconds: [PickWays; 3]) -> List<Outcome> {
  claim every bean in beans {
    every slices in sharings {
      (first, second) = (Int(slices[first_seat]), Int(slices[second_seat]))
      if firsts[first][bean] > 0 and seconds[first][second][bean] > 0 {
        includes(result, bean, slices)
      }
    }
  }

  beans.flat_map(bean => sharings.map(slices => {
    (first, second) = (Int(slices[first_seat]), Int(slices[second_seat]))
    Outcome { bean, slices, ways: firsts[first][bean] * seconds[first][second][bean] }
  }))
}

// Whether this comes about in at least one way.
spec fn includes(outcomes: [Outcome], bean: Spot, slices: [Slice; seat_count]) -> Bool {
  opaque
  any outcome in outcomes {
    outcome.bean == bean and outcome.slices == slices and outcome.ways > 0
  }
}

// How a guest would value each slice after each of the findings. The recap does this for
// every cut, so the work that findings share is done just once.
fn values_by_finding(scene: Scene, seat: Seat, cut: Cut) -> List<[Int; 3]> {
  claim result.size == findings.all.size
  claim every index, finding in findings.all {
    result[index] == values_after(scene, seat, cut, finding.possible)
  }

  unprobed = scene.belief(seat, [], cut)
  eaten = per_slice(slice => u32(scene.topping_points(seat, cut, slice)))
  findings.all.map(finding => unprobed.values_among(finding.possible, eaten, cut))
}

fn pick_ways(values: [[Int; 3]], left: [Slice]) -> PickWays {
  require values.size == findings.all.size and not left.is_empty()
  claim are_counted(result, values, left, values.size)

  var ways = [[0; spot_count]; 3]
  for index, finding in findings.all {
    edit row = ways[Int(belief.best_of(values[index], left))]
    for bean in 0..spot_count {
      row[bean] += if finding.possible[bean] { finding.ways } else { 0 }
    }
  }

  ways
}

fn Forecast.all_ways(self) -> Int { @outcomes.sum(outcome => outcome.ways) }

fn Forecast.chance(self, happens: fn(Outcome) -> Bool) -> Fraction {
  claim 0 <= result.part <= result.whole
  claim every outcome in @outcomes { outcome.ways == 0 or result.admits(happens(outcome)) }

  part = @outcomes.sum(outcome => if happens(outcome) { outcome.ways } else { 0 })
  Fraction { part, whole: @all_ways() }
}

pub fn Forecast.chance_of_slice(self, seat: Seat, slice: Slice) -> Fraction {
  @chance(outcome => outcome.slices[seat] == slice)
}

fn Forecast.crowns_player(self, outcome: Outcome) -> Bool {
  outcome.slices[player] == @cut.slice_at(outcome.bean)
}

pub fn Forecast.chance_of_crown(self) -> Fraction { @chance(outcome => @crowns_player(outcome)) }

// The chance that the bean is in no suspicious slice, or none if no slice is suspicious.
pub fn Forecast.chance_of_fooling(self) -> Fraction? {
  suspects = reading.suspicious_slices(@scene.appetite(player), @cut)
  if suspects.is_empty() { return none }
  @chance(outcome => not suspects.has(@cut.slice_at(outcome.bean)))
}

// What the player can expect to score, with the crown.
pub fn Forecast.points(self) -> Fraction {
  toppings = Slice.all.sum(slice => {
    @scene.topping_points(player, @cut, slice) * @chance_of_slice(player, slice).part
  })

  Fraction { part: toppings + crown_points * @chance_of_crown().part, whole: @all_ways() }
}

// Of these cuts, the first from which the player can expect the most points.
pub fn best(scene: Scene, probes: [Probe], cuts: [Cut]) -> Forecast {
  require scene.cutter == player and not cuts.is_empty()
  claim cuts.has(result.cut)

  var best = Forecast(scene, probes, cuts[0])
  for cut in cuts[1..] {
    other = Forecast(scene, probes, cut)
    if other.beats(best) { best = other }
  }

  best
}

pub fn Forecast.beats(self, other: Forecast) -> Bool {
  (mine, theirs) = (@points(), other.points())
  mine.part * theirs.whole > theirs.part * mine.whole
}

// What then happens was never forecast as impossible, and what doesn't was never forecast as
// certain.
pub proof fn never_surprised(past: Round, seat: Seat, slice: Slice) {
  require past.scene.cutter == player and findings.are_complete()
  claim if Forecast(past.scene, past.probes[player], past.cut) returns forecast {
    forecast.chance_of_slice(seat, slice).admits(past.slice_of(seat) == slice)
  }

  claim if Forecast(past.scene, past.probes[player], past.cut) returns forecast {
    forecast.chance_of_crown().admits(past.crowned() == player)
  }

  claim if Forecast(past.scene, past.probes[player], past.cut) returns forecast {
    fooled = reading.guests_feel_fooled(past.scene.appetite(player), past.cut, past.cake.bean)
    if forecast.chance_of_fooling() is some(chance) { chance.admits(fooled) } else { not fooled }
  }

  what_happens_was_forecast(past)
}
