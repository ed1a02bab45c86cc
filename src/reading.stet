// Reading a cut.
//
// The cutter chooses last, so they have to be content with any slice. If one slice has few of the
// toppings that they like, they presumably expect the bean to make up for it. Or they want you to
// think so.
import ./belief { Belief }
import ./ring { Cut, Slice, Spot, spot_count }
import ./tastes { Appetite }

// How far a guest takes a cut at face value, in percent. It stops short of 100, so that a guest's
// own probes can always overrule a cut.
pub const max_trust = 90
pub type Trust = Int where 0 <= it <= max_trust

// The total weight of a reading, before rounding.
const certainty = 1000 * spot_count

fn whole_cake(appetite: Appetite) -> Int { appetite.sum(points => Int(points)) }

// Three times the points by which a slice falls short of an even share, to the cutter.
fn shortfall(cutter: Appetite, cut: Cut, slice: Slice) -> Int {
  max(whole_cake(cutter) - 3 * cut.total(slice, cutter), 0)
}

// Whether the slice gives the cutter less than half of an even share, which is a sixth of the cake.
pub spec fn is_suspicious(cutter: Appetite, cut: Cut, slice: Slice) -> Bool {
  6 * cut.total(slice, cutter) < cutter.sum()
}

// Whether some slice looked suspicious, and the bean was in none that did.
pub spec fn is_trick(cutter: Appetite, cut: Cut, bean: Spot) -> Bool {
  (any slice: Slice { is_suspicious(cutter, cut, slice) })
    and not is_suspicious(cutter, cut, cut.slice_at(bean))
}

pub fn suspicious_slices(cutter: Appetite, cut: Cut) -> List<Slice> {
  claim every slice: Slice { result.has(slice) == is_suspicious(cutter, cut, slice) }

  Slice.all.filter(slice => 2 * shortfall(cutter, cut, slice) > whole_cake(cutter))
}

fn weight_drawn(lacking: Int, scale: Int, trust: Trust) -> Int {
  require 0 <= lacking <= scale and scale > 0
  claim 0 <= result <= certainty / 100 * max_trust

  certainty / 100 * trust * lacking / scale
}

// What the cut alone says about the bean. Each slice draws weight in proportion to its shortfall
// and to the reader's trust, and the rest is spread evenly over the ring.
pub fn read_cut(cutter: Appetite, cut: Cut, trust: Trust) -> Belief {
  claim every weight in result.weights { weight > 0 }

  (a, b, c) = (shortfall(cutter, cut, :a), shortfall(cutter, cut, :b), shortfall(cutter, cut, :c))
  scale = max(whole_cake(cutter), a + b + c)
  if scale == 0 { return Belief.blank() }  // The cutter likes nothing here, so any cut suits them.

  spread = (certainty - weight_drawn(a + b + c, scale, trust)) / spot_count
  Belief {
    weights: ring.per_spot(spot => {
      slice = cut.slice_at(spot)
      u16(spread + weight_drawn(shortfall(cutter, cut, slice), scale, trust) / cut.width(slice))
    }),
  }
}

// Once the bean is out, a suspicious cut has been shown to be honest or a trick. That takes trust
// halfway to its limit or to nothing.
pub fn trust_after(trust: Trust, cutter: Appetite, cut: Cut, bean: Spot) -> Trust {
  claim result
    == if is_trick(cutter, cut, bean) {
      trust / 2
    } else if is_suspicious(cutter, cut, cut.slice_at(bean)) {
      max_trust - (max_trust - trust) / 2
    } else {
      trust
    }

  suspects = suspicious_slices(cutter, cut)
  if suspects.is_empty() { return trust }
  if suspects.has(cut.slice_at(bean)) { (trust + max_trust).ceil_div(2) } else { trust / 2 }
}
