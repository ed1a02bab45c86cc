// Where a guest thinks the bean is, and which slice that makes best.
part proofs/belief

import ./cake { Probe }
import ./fraction { Fraction }
import ./ring { Cut, Slice, Spot, spot_count }
import ./tastes { Appetite, crown_points }

// The chance that the bean is at a spot is that spot's share of all the weight. Weights are whole
// numbers, so that comparing two slices is exact.
pub data Belief { weights: [u16; spot_count] }

pub fn Belief.blank() -> Belief { Belief { weights: [1; spot_count] } }

// Rules out the spots that the probes contradict.
pub fn Belief.given(self, probes: [Probe]) -> Belief {
  claim every spot in 0..spot_count {
    result.weights[spot] == if cake.allows(probes, spot) { @weights[spot] } else { 0 }
  }

  Belief {
    weights: ring.per_spot(spot => if cake.allows(probes, spot) { @weights[spot] } else { 0 }),
  }
}

pub fn Belief.total(self) -> Int { @weights.sum(weight => Int(weight)) }

// The chance that the slice holds the bean, to the nearest percent.
pub fn Belief.percent(self, cut: Cut, slice: Slice) -> Int {
  require @total() > 0

  Fraction { part: cut.total(slice, @weights), whole: @total() }.rounded(100)
}

// The points that a guest expects from a slice, times the belief's total weight.
pub fn Belief.value(self, appetite: Appetite, cut: Cut, slice: Slice) -> Int {
  claim result == expected_points(self, appetite, cut, slice)
  claim never panics

  proof sum_splits(self, cut, slice, cut.total(slice, appetite), spot_count)
  weighted_points(cut.total(slice, appetite), cut.total(slice, @weights), @total())
}

// A slice's toppings are eaten wherever the bean is, and the crown goes by the weight in it.
fn weighted_points(eaten: Int, held: Int, total: Int) -> Int { eaten * total + crown_points * held }

// What it means to value a slice: what it would score with the bean at each spot, weighted by how
// strongly the guest believes that the bean is there.
pub spec fn expected_points(belief: Belief, appetite: Appetite, cut: Cut, slice: Slice) -> Int {
  eaten = range_list(0, spot_count).sum(spot => {
    if ring.covers(cut, slice, spot) { Int(appetite[spot]) } else { 0 }
  })

  range_list(0, spot_count).sum(bean => {
    belief.weights[bean] * (eaten + if ring.covers(cut, slice, bean) { crown_points } else { 0 })
  })
}

pub fn Belief.values(self, appetite: Appetite, cut: Cut) -> [Int; 3] {
  claim every slice: Slice {
    result[Int(slice)] == expected_points(self, appetite, cut, slice)
  }

  ring.per_slice(slice => @value(appetite, cut, slice))
}

// The `values` once only these spots are possible, where `eaten` is each slice's toppings. This is
// here for speed. The recap values the slices after every finding for each of the 816 cuts, and
// this does that in one pass over the ring. `values_agree` proves that it's the same.
pub fn Belief.values_among(
  self,
  possible: [Bool; spot_count],
  eaten: [u32; 3],
  cut: Cut,
) -> [Int; 3] {
  claim never panics

  held = cut.totals_among(possible, @weights)
  total = held[0] + held[1] + held[2]
  ring.per_slice(slice => weighted_points(eaten[Int(slice)], held[Int(slice)], total))
}

// Returns the best of the slices that are left. Of two that are as good, it returns the earlier.
pub fn Belief.favorite(self, appetite: Appetite, cut: Cut, left: [Slice]) -> Slice {
  require not left.is_empty()
  claim left.has(result)
  claim every other in left {
    expected_points(self, appetite, cut, other) <= expected_points(self, appetite, cut, result)
  }

  best_of(@values(appetite, cut), left)
}

// The same, for a guest who has already worked out each slice's value.
pub fn best_of(values: [Int; 3], left: [Slice]) -> Slice {
  require not left.is_empty()
  claim never panics
  claim left.has(result)
  claim every other in left { values[Int(other)] <= values[Int(result)] }

  var best = left[0]
  for slice in left {
    if values[Int(slice)] > values[Int(best)] { best = slice }
  }

  best
}
