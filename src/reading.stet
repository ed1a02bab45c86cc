// Reading a cut.
//
// The cutter chooses last, so they have to be content with any slice. If one slice has few of the
// toppings that they like, and isn't wide enough to make up for that by its chance of the bean,
// they presumably know that the bean is in it. Or they want you to think so.
import ./belief { Belief }
import ./cake { Probe }
import ./ring { Cut, Slice, Spot, spot_count }
import ./tastes { Appetite, crown_points }

// How far a guest takes a cut at face value, in percent. It stops short of 100, so that a guest's
// own probes can always overrule a cut.
pub const max_trust = 90
pub type Trust = Int where 0 <= it <= max_trust

// The total weight of a reading, before rounding.
const certainty = 1000 * spot_count

// A slice's toppings by the cutter's taste, plus its share of the crown by its width. This counts
// in eighteenths of a point, so that nothing is rounded.
fn worth(cutter: Appetite, cut: Cut, slice: Slice) -> Int {
  // That's what the cutter would expect from it, knowing nothing of the bean.
  claim result == belief.expected_points(Belief.blank(), cutter, cut, slice)

  spot_count * cut.total(slice, cutter) + crown_points * cut.width(slice)
}

// The worth of the three slices together, however they're cut. An even share is a third of it.
fn whole_cake(cutter: Appetite) -> Int {
  spot_count * (cutter.sum(points => Int(points)) + crown_points)
}

// Three times the worth by which a slice falls short of an even share.
fn shortfall(cutter: Appetite, cut: Cut, slice: Slice) -> Int {
  claim result == max(all_three(cutter, cut) - 3 * worth(cutter, cut, slice), 0)

  proof ring.slices_add_up(cut, cutter)
  max(whole_cake(cutter) - 3 * worth(cutter, cut, slice), 0)
}

spec fn all_three(cutter: Appetite, cut: Cut) -> Int {
  worth(cutter, cut, :a) + worth(cutter, cut, :b) + worth(cutter, cut, :c)
}

// Whether the slice is worth an even share or more.
pub spec fn is_fair(cutter: Appetite, cut: Cut, slice: Slice) -> Bool {
  3 * worth(cutter, cut, slice) >= all_three(cutter, cut)
}

// Whether the three slices are of equal worth.
pub spec fn is_even(cutter: Appetite, cut: Cut) -> Bool {
  worth(cutter, cut, :a) == worth(cutter, cut, :b) == worth(cutter, cut, :c)
}

// Whether the slice is worth less than half of an even share.
pub spec fn is_suspicious(cutter: Appetite, cut: Cut, slice: Slice) -> Bool {
  6 * worth(cutter, cut, slice) < all_three(cutter, cut)
}

// Whether some slice looked suspicious, and the bean was in none that did. The guests can't see
// the cutter's plan, so an honest cut can do this too.
pub spec fn guests_feel_fooled(cutter: Appetite, cut: Cut, bean: Spot) -> Bool {
  (any slice: Slice { is_suspicious(cutter, cut, slice) })
    and not is_suspicious(cutter, cut, cut.slice_at(bean))
}

pub fn suspicious_slices(cutter: Appetite, cut: Cut) -> List<Slice> {
  claim every slice: Slice { result.has(slice) == is_suspicious(cutter, cut, slice) }

  Slice.all.filter(slice => 2 * shortfall(cutter, cut, slice) > whole_cake(cutter))
}

fn weight_drawn(lacking: Int, scale: Int, trust: Trust) -> Int {
  require 0 <= lacking <= scale and scale > 0
  claim 0 <= result <= certainty / 100 * max_trust
  claim if lacking == 0 { result == 0 }

  certainty / 100 * trust * lacking / scale
}

// What the cut alone says about the bean. Each slice draws weight in proportion to its shortfall
// and to the reader's trust, and the rest is spread evenly over the ring.
pub fn read_cut(cutter: Appetite, cut: Cut, trust: Trust) -> Belief {
  claim every weight in result.weights { weight > 0 }

  // No spot is less likely than one in a fair slice.
  claim every spot: Spot {
    if is_fair(cutter, cut, cut.slice_at(spot)) {
      every other: Spot { result.weights[spot] <= result.weights[other] }
    }
  }

  claim if is_even(cutter, cut) { result == Belief.blank() }

  (a, b, c) = (shortfall(cutter, cut, :a), shortfall(cutter, cut, :b), shortfall(cutter, cut, :c))
  if a + b + c == 0 { return Belief.blank() }  // Three slices of equal worth say nothing.

  scale = max(whole_cake(cutter), a + b + c)
  spread = (certainty - weight_drawn(a + b + c, scale, trust)) / spot_count
  weights = ring.per_spot(spot => {
    slice = cut.slice_at(spot)
    u16(spread + weight_drawn(shortfall(cutter, cut, slice), scale, trust) / cut.width(slice))
  })

  prove every spot: Spot { weights[spot] >= spread }
  prove every spot: Spot {
    if is_fair(cutter, cut, cut.slice_at(spot)) { weights[spot] == spread }
  }

  Belief { weights }
}

// Whatever a reader has felt, reading a cut never raises their chance for a fair slice.
pub proof fn fair_slice_gains_nothing(
  cutter: Appetite,
  cut: Cut,
  trust: Trust,
  probes: [Probe],
  slice: Slice,
) {
  require is_fair(cutter, cut, slice)

  spec before = Belief.blank().given(probes)
  spec after = read_cut(cutter, cut, trust).given(probes)
  claim cut.total(slice, after.weights) * before.total()
    <= cut.total(slice, before.weights) * after.total()
  claim if before.total() > 0 { after.percent(cut, slice) <= before.percent(cut, slice) }

  spec least = Int(read_cut(cutter, cut, trust).weights[cut.start(slice)])
  belief.grown_least(before, after, cut, slice, least)
}

// Once the bean is out, a suspicious slice has either held it or left the guests feeling fooled.
// That takes trust halfway to its limit or to nothing.
pub fn trust_after(trust: Trust, cutter: Appetite, cut: Cut, bean: Spot) -> Trust {
  claim result
    == if guests_feel_fooled(cutter, cut, bean) {
      trust / 2
    } else if is_suspicious(cutter, cut, cut.slice_at(bean)) {
      max_trust - (max_trust - trust) / 2
    } else {
      trust
    }

  // Whatever the amounts, trust goes the way that the help says it does.
  claim (result > trust) == (is_suspicious(cutter, cut, cut.slice_at(bean)) and trust < max_trust)
  claim (result < trust) == (guests_feel_fooled(cutter, cut, bean) and trust > 0)

  suspects = suspicious_slices(cutter, cut)
  if suspects.is_empty() { return trust }
  if suspects.has(cut.slice_at(bean)) { (trust + max_trust).ceil_div(2) } else { trust / 2 }
}
