// Why a slice's value is what a guest expects from it, and how its chance moves with the weights.
part of belief

// Over the first `count` spots, the weighted score is a part for toppings plus a part for the
// crown.
proof fn sum_splits(belief: Belief, cut: Cut, slice: Slice, eaten: Int, count: Int) {
  require 0 <= count <= spot_count
  claim range_list(0, count).sum(bean => {
    belief.weights[bean] * (eaten + if ring.covers(cut, slice, bean) { crown_points } else { 0 })
  })
    == eaten * belief.weights[..count].sum(weight => Int(weight))
      + crown_points * range_list(0, count).sum(spot => {
        if ring.covers(cut, slice, spot) { Int(belief.weights[spot]) } else { 0 }
      })

  if count > 0 { sum_splits(belief, cut, slice, eaten, count - 1) }
}

// The quick way to value the slices gives the same as the plain one.
pub proof fn values_agree(
  belief: Belief,
  probes: [Probe],
  possible: [Bool; spot_count],
  appetite: Appetite,
  cut: Cut,
) {
  require every spot in 0..spot_count { possible[spot] == cake.allows(probes, spot) }
  claim belief.values_among(possible, ring.per_slice(slice => u32(cut.total(slice, appetite))), cut)
    == belief.given(probes).values(appetite, cut)

  spec after = belief.given(probes)
  spec held = cut.totals_among(possible, belief.weights)
  prove held[0] == cut.total(:a, after.weights)
  prove held[1] == cut.total(:b, after.weights)
  prove held[2] == cut.total(:c, after.weights)
  ring.slices_add_up(cut, after.weights)
  prove held[0] + held[1] + held[2] == after.total()
}

// If the weights in a slice are multiplied by some factor, and no others by less, then its chance
// doesn't rise.
pub proof fn grown_least(before: Belief, after: Belief, cut: Cut, slice: Slice, factor: Int) {
  require factor > 0 and is_grown(before, after, cut, slice, factor)
  claim cut.total(slice, after.weights) * before.total()
    <= cut.total(slice, before.weights) * after.total()
  claim if before.total() > 0 {
    after.total() > 0 and after.percent(cut, slice) <= before.percent(cut, slice)
  }

  sums_grow(before, after, cut, slice, factor, spot_count)
  prove after.total() >= factor * before.total()
  if before.total() > 0 {
    rounding_keeps_order(
      Fraction { part: cut.total(slice, after.weights), whole: after.total() },
      Fraction { part: cut.total(slice, before.weights), whole: before.total() },
    )
  }
}

// Whether this could be a share of a belief's total weight.
spec fn is_chance(share: Fraction) -> Bool {
  0 <= share.part <= share.whole and 0 < share.whole <= spot_count * Int(u16.max_value())
}

// Of two chances, the smaller never rounds to the larger percent.
proof fn rounding_keeps_order(smaller: Fraction, larger: Fraction) {
  require is_chance(smaller) and is_chance(larger)
  require smaller.part * larger.whole <= larger.part * smaller.whole
  claim smaller.rounded(100) <= larger.rounded(100)

  spec percent = smaller.rounded(100)
  prove (2 * percent - 1) * smaller.whole * larger.whole <= 200 * larger.part * smaller.whole
}

spec fn is_grown(before: Belief, after: Belief, cut: Cut, slice: Slice, factor: Int) -> Bool {
  every spot in 0..spot_count {
    (now, grown) = (after.weights[spot], factor * before.weights[spot])
    if ring.covers(cut, slice, spot) { now == grown } else { now >= grown }
  }
}

// What's true of each spot is true of the sums over the first `count`.
proof fn sums_grow(before: Belief, after: Belief, cut: Cut, slice: Slice, factor: Int, count: Int) {
  require 0 <= count <= spot_count and is_grown(before, after, cut, slice, factor)
  claim after.weights[..count].sum(weight => Int(weight))
    >= factor * before.weights[..count].sum(weight => Int(weight))
  claim range_list(0, count).sum(spot => {
    if ring.covers(cut, slice, spot) { Int(after.weights[spot]) } else { 0 }
  })
    == factor * range_list(0, count).sum(spot => {
      if ring.covers(cut, slice, spot) { Int(before.weights[spot]) } else { 0 }
    })

  if count > 0 { sums_grow(before, after, cut, slice, factor, count - 1) }
}
