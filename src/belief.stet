// Where a guest thinks the bean is, and which slice that makes best.
import ./cake { Probe }
import ./ring { Cut, Slice, Spot, spot_count }
import ./tastes { Appetite, crown_points }

// The chance that the bean is at a spot is that spot's share of all the weight. Weights are whole
// numbers, so that comparing two slices is exact.
pub data Belief { weights: [u16; spot_count] }

pub fn Belief.blank() -> Belief { Belief { weights: [1; spot_count] } }

// Rules out the spots that the probes contradict.
pub fn Belief.given(self, probes: [Probe]) -> Belief {
  claim every spot in 0..spot_count {
    result.weights[spot] == if cake.allows(probes, spot) { @weights[spot] } else { 0 }
  }

  Belief {
    weights: ring.per_spot(spot => if cake.allows(probes, spot) { @weights[spot] } else { 0 }),
  }
}

pub fn Belief.total(self) -> Int { @weights.sum(weight => Int(weight)) }

// The chance that the slice holds the bean, to the nearest percent.
pub fn Belief.percent(self, cut: Cut, slice: Slice) -> Int {
  require @total() > 0

  (200 * cut.total(slice, @weights) + @total()) / (2 * @total())
}

// If the weights in a slice are multiplied by some factor, and no others by less, then its chance
// doesn't rise.
pub proof fn grown_least(before: Belief, after: Belief, cut: Cut, slice: Slice, factor: Int) {
  require factor > 0 and is_grown(before, after, cut, slice, factor)
  claim cut.total(slice, after.weights) * before.total()
    <= cut.total(slice, before.weights) * after.total()
  claim if before.total() > 0 {
    after.total() > 0 and after.percent(cut, slice) <= before.percent(cut, slice)
  }

  sums_grow(before, after, cut, slice, factor, spot_count)
  prove after.total() >= factor * before.total()
  if before.total() > 0 {
    rounding_keeps_order(
      cut.total(slice, after.weights),
      after.total(),
      cut.total(slice, before.weights),
      before.total(),
    )
  }
}

// Of two fractions, the smaller never rounds to the larger percent.
proof fn rounding_keeps_order(part: Int, whole: Int, other: Int, others_whole: Int) {
  require part >= 0 and other >= 0 and whole > 0 and others_whole > 0
  require part * others_whole <= other * whole
  claim (200 * part + whole) / (2 * whole) <= (200 * other + others_whole) / (2 * others_whole)

  spec percent = (200 * part + whole) / (2 * whole)
  prove (2 * percent - 1) * whole * others_whole <= 200 * other * whole
}

spec fn is_grown(before: Belief, after: Belief, cut: Cut, slice: Slice, factor: Int) -> Bool {
  every spot in 0..spot_count {
    (now, grown) = (after.weights[spot], factor * before.weights[spot])
    if ring.covers(cut, slice, spot) { now == grown } else { now >= grown }
  }
}

// What's true of each spot is true of the sums over the first `count`.
proof fn sums_grow(before: Belief, after: Belief, cut: Cut, slice: Slice, factor: Int, count: Int) {
  require 0 <= count <= spot_count and is_grown(before, after, cut, slice, factor)
  claim after.weights[..count].sum(weight => Int(weight))
    >= factor * before.weights[..count].sum(weight => Int(weight))
  claim range_list(0, count).sum(spot => {
    if ring.covers(cut, slice, spot) { Int(after.weights[spot]) } else { 0 }
  })
    == factor * range_list(0, count).sum(spot => {
      if ring.covers(cut, slice, spot) { Int(before.weights[spot]) } else { 0 }
    })

  if count > 0 { sums_grow(before, after, cut, slice, factor, count - 1) }
}

// The points that a guest expects from a slice, times the belief's total weight.
pub fn Belief.value(self, appetite: Appetite, cut: Cut, slice: Slice) -> Int {
  claim result == expected_points(self, appetite, cut, slice)
  claim never panics

  proof sum_splits(self, cut, slice, cut.total(slice, appetite), spot_count)
  cut.total(slice, appetite) * @total() + crown_points * cut.total(slice, @weights)
}

// What it means to value a slice: what it would score with the bean at each spot, weighted by how
// strongly the guest believes that the bean is there.
pub spec fn expected_points(belief: Belief, appetite: Appetite, cut: Cut, slice: Slice) -> Int {
  eaten = range_list(0, spot_count).sum(spot => {
    if ring.covers(cut, slice, spot) { Int(appetite[spot]) } else { 0 }
  })

  range_list(0, spot_count).sum(bean => {
    belief.weights[bean] * (eaten + if ring.covers(cut, slice, bean) { crown_points } else { 0 })
  })
}

// Over the first `count` spots, the weighted score is a part for toppings plus a part for the
// crown.
proof fn sum_splits(belief: Belief, cut: Cut, slice: Slice, eaten: Int, count: Int) {
  require 0 <= count <= spot_count
  claim range_list(0, count).sum(bean => {
    belief.weights[bean] * (eaten + if ring.covers(cut, slice, bean) { crown_points } else { 0 })
  })
    == eaten * belief.weights[..count].sum(weight => Int(weight))
      + crown_points * range_list(0, count).sum(spot => {
        if ring.covers(cut, slice, spot) { Int(belief.weights[spot]) } else { 0 }
      })

  if count > 0 { sum_splits(belief, cut, slice, eaten, count - 1) }
}

pub fn Belief.values(self, appetite: Appetite, cut: Cut) -> [Int; 3] {
  claim every slice: Slice {
    result[Int(slice)] == expected_points(self, appetite, cut, slice)
  }

  ring.per_slice(slice => @value(appetite, cut, slice))
}

// Each slice's `value` once only these spots are possible, where `eaten` is each slice's toppings.
pub fn Belief.values_among(
  self,
  possible: [Bool; spot_count],
  eaten: [u32; 3],
  cut: Cut,
) -> [Int; 3] {
  claim never panics

  held = cut.totals_among(possible, @weights)
  total = held[0] + held[1] + held[2]
  ring.per_slice(slice => eaten[Int(slice)] * total + crown_points * held[Int(slice)])
}

pub proof fn values_agree(
  belief: Belief,
  probes: [Probe],
  possible: [Bool; spot_count],
  appetite: Appetite,
  cut: Cut,
) {
  require every spot in 0..spot_count { possible[spot] == cake.allows(probes, spot) }
  claim belief.values_among(possible, ring.per_slice(slice => u32(cut.total(slice, appetite))), cut)
    == belief.given(probes).values(appetite, cut)

  spec after = belief.given(probes)
  spec held = cut.totals_among(possible, belief.weights)
  prove held[0] == cut.total(:a, after.weights)
  prove held[1] == cut.total(:b, after.weights)
  prove held[2] == cut.total(:c, after.weights)
  ring.slices_add_up(cut, after.weights)
  prove held[0] + held[1] + held[2] == after.total()
}

// Returns the best of the slices that are left. Of two that are as good, it returns the earlier.
pub fn Belief.favorite(self, appetite: Appetite, cut: Cut, left: [Slice]) -> Slice {
  require not left.is_empty()
  claim left.has(result)
  claim every other in left {
    expected_points(self, appetite, cut, other) <= expected_points(self, appetite, cut, result)
  }

  best_of(@values(appetite, cut), left)
}

// The same, for a guest who has already worked out each slice's value.
pub fn best_of(values: [Int; 3], left: [Slice]) -> Slice {
  require not left.is_empty()
  claim never panics
  claim left.has(result)
  claim every other in left { values[Int(other)] <= values[Int(result)] }

  var best = left[0]
  for slice in left {
    if values[Int(slice)] > values[Int(best)] { best = slice }
  }

  best
}
