// What may come of a cut that the player is thinking of serving.
//
// A forecast is made from a scene and the player's own probes, so it can't peek. It counts equally
// likely ways in whole numbers, so it's exact.
import ./belief
import ./cake { Probe }
import ./findings
import ./guests { Seat, player, seat_count }
import ./reading
import ./ring { Cut, Slice, Spot, per_slice, spot_count }
import ./scene { Scene, slices_left }
import ./tastes { crown_points }

// Where the bean is and which slice each seat gets, and in how many ways that can come about.
pub data Outcome { bean: Spot, slices: [Slice; seat_count], ways: Size }

pub data Forecast { scene: Scene, cut: Cut, outcomes: List<Outcome> }

pub data Fraction { part: Int, whole: Int }

pub fn Forecast.new(scene: Scene, probes: [Probe], cut: Cut) -> Forecast {
  require scene.cutter == player

  beans = cake.possible_spots(probes)
  firsts = pick_ways(worths_by_finding(scene, 1, cut), Slice.all)
  seconds_worths = worths_by_finding(scene, 2, cut)
  var outcomes = List<Outcome>()
  for first in Slice.all {
    left = slices_left([first])
    seconds = pick_ways(seconds_worths, left)
    for second in left {
      slices = [slices_left([first, second])[0], first, second]
      for bean in beans {
        // Once the bean's spot is given, one guest's probes say nothing of the other's.
        ways = firsts[Int(first)][bean] * seconds[Int(second)][bean]
        outcomes.push(Outcome { bean, slices, ways })
      }
    }
  }

  Forecast { scene, cut, outcomes }
}

// What each slice would be worth to a guest after each of the findings, as `Belief.worth` gives it.
// The recap does this for every cut, so the work that findings share is done just once.
fn worths_by_finding(scene: Scene, seat: Seat, cut: Cut) -> List<[Int; 3]> {
  unprobed = scene.belief(seat, [], cut)
  eaten = per_slice(slice => scene.topping_points(seat, cut, slice))
  findings.all.list.map(finding => {
    held = cut.totals_among(finding.possible, unprobed.weights)
    total = held[0] + held[1] + held[2]
    per_slice(slice => eaten[Int(slice)] * total + crown_points * held[Int(slice)])
  })
}

// For each slice, and each spot that the bean may be at, how many of the ways that a guest's turn
// with the knife can go lead them to pick that slice.
fn pick_ways(worths: [[Int; 3]], left: [Slice]) -> [[Int; spot_count]; 3] {
  var ways = [[0; spot_count]; 3]
  for index, finding in findings.all.list {
    edit row = ways[Int(belief.best_of(worths[index], left))]
    for bean in 0..spot_count {
      row[bean] += if finding.possible[bean] { finding.ways } else { 0 }
    }
  }

  ways
}

fn Forecast.all_ways(self) -> Int { @outcomes.sum(outcome => outcome.ways) }

fn Forecast.chance(self, happens: fn(Outcome) -> Bool) -> Fraction {
  part = @outcomes.sum(outcome => if happens(outcome) { outcome.ways } else { 0 })
  Fraction { part, whole: @all_ways() }
}

pub fn Forecast.chance_of_slice(self, seat: Seat, slice: Slice) -> Fraction {
  @chance(outcome => outcome.slices[seat] == slice)
}

fn Forecast.crowns_player(self, outcome: Outcome) -> Bool {
  outcome.slices[player] == @cut.slice_at(outcome.bean)
}

pub fn Forecast.chance_of_crown(self) -> Fraction { @chance(outcome => @crowns_player(outcome)) }

// The chance that the bean is in no suspicious slice, or none if no slice is suspicious.
pub fn Forecast.chance_of_fooling(self) -> Fraction? {
  suspects = reading.suspicious_slices(@scene.appetite(player), @cut)
  if suspects.is_empty() { return none }
  @chance(outcome => not suspects.has(@cut.slice_at(outcome.bean)))
}

// What the player can expect to score, with the crown.
pub fn Forecast.points(self) -> Fraction {
  toppings = Slice.all.sum(slice => {
    @scene.topping_points(player, @cut, slice) * @chance_of_slice(player, slice).part
  })

  Fraction { part: toppings + crown_points * @chance_of_crown().part, whole: @all_ways() }
}

// Of these cuts, the first from which the player can expect the most points.
pub fn best(scene: Scene, probes: [Probe], cuts: [Cut]) -> Forecast {
  require scene.cutter == player and not cuts.is_empty()

  var best = Forecast(scene, probes, cuts[0])
  for cut in cuts[1..] {
    other = Forecast(scene, probes, cut)
    if other.beats(best) { best = other }
  }

  best
}

pub fn Forecast.beats(self, other: Forecast) -> Bool {
  (mine, theirs) = (@points(), other.points())
  mine.part * theirs.whole > theirs.part * mine.whole
}
