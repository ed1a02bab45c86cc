// What the whole table can see of one cake, and how a computer guest picks from it.
//
// A scene doesn't hold the bean or anyone's probes, so a decision that's made from a scene and one
// guest's probes can't peek.
import ./belief { Belief }
import ./cake { Probe, Toppings }
import ./guests { Guests, Seat, seat_count }
import ./reading { Trust }
import ./ring { Cut, Slice }
import ./tastes { Appetite }

// `trust` is each seat's trust in this cutter, which follows from the earlier cakes.
pub data Scene { guests: Guests, toppings: Toppings, cutter: Seat, trust: [Trust; seat_count] }

// The order of choosing, which goes round the table from the cutter's left.
pub fn Scene.order(self) -> [Seat; seat_count] {
  claim result[seat_count - 1] == @cutter
  claim every turn in 1..seat_count { result[turn] == (result[turn - 1] + 1) % seat_count }

  [(@cutter + 1) % seat_count, (@cutter + 2) % seat_count, @cutter]
}

// The cutter has the knife for longer, so a cut usually has something to give away.
pub const cutter_probes = 4
pub const chooser_probes = 2

pub fn Scene.probes_allowed(self, seat: Seat) -> Int {
  if seat == @cutter { cutter_probes } else { chooser_probes }
}

pub fn Scene.appetite(self, seat: Seat) -> Appetite {
  // A guest goes by their own tastes.
  claim every spot in 0..ring.spot_count {
    result[spot] == @guests.tastes[seat].liking(@toppings[spot])
  }

  @guests.tastes[seat].appetite(@toppings)
}

pub fn Scene.topping_points(self, seat: Seat, cut: Cut, slice: Slice) -> Int {
  cut.total(slice, @appetite(seat))
}

// What a guest believes once they've seen the cut. A cutter learns nothing from their own.
pub fn Scene.belief(self, seat: Seat, probes: [Probe], cut: Cut) -> Belief {
  // No cut, however misleading, rules out a spot that the guest's own knife allows.
  claim every spot in 0..ring.spot_count { (result.weights[spot] > 0) == cake.allows(probes, spot) }

  // A chooser reads the cut by the cutter's taste, and with their own trust.
  claim if seat != @cutter {
    result == reading.read_cut(@appetite(@cutter), cut, @trust[seat]).given(probes)
  }

  claim never panics

  if seat == @cutter { return Belief.blank().given(probes) }
  reading.read_cut(@appetite(@cutter), cut, @trust[seat]).given(probes)
}

// Two tables may differ in what the others like, and in whom they trust. If this guest and the
// cutter are the same at both, then so is the pick.
pub proof fn others_dont_sway(
  one: Scene,
  other: Scene,
  seat: Seat,
  probes: [Probe],
  cut: Cut,
  left: [Slice],
) {
  require not left.is_empty()
  require one.toppings == other.toppings and one.cutter == other.cutter
  require one.guests.tastes[one.cutter] == other.guests.tastes[one.cutter]
  require one.guests.tastes[seat] == other.guests.tastes[seat]
    and one.trust[seat] == other.trust[seat]
  claim one.pick(seat, probes, cut, left) == other.pick(seat, probes, cut, left)
}

pub fn Scene.pick(self, seat: Seat, probes: [Probe], cut: Cut, left: [Slice]) -> Slice {
  @belief(seat, probes, cut).favorite(@appetite(seat), cut, left)
}

// What the guest would have picked if they had read nothing into the cut.
pub fn Scene.unread_pick(self, seat: Seat, probes: [Probe], cut: Cut, left: [Slice]) -> Slice {
  Belief.blank().given(probes).favorite(@appetite(seat), cut, left)
}

// A cut into three slices of equal worth changes nobody's chances, and nobody's pick.
pub proof fn even_cut_sways_nobody(
  scene: Scene,
  seat: Seat,
  probes: [Probe],
  cut: Cut,
  left: [Slice],
) {
  require not left.is_empty() and reading.is_even(scene.appetite(scene.cutter), cut)
  claim scene.belief(seat, probes, cut) == Belief.blank().given(probes)
  claim scene.pick(seat, probes, cut, left) == scene.unread_pick(seat, probes, cut, left)
}

pub fn slices_left(taken: [Slice]) -> List<Slice> {
  claim every slice: Slice { result.has(slice) != taken.has(slice) }

  Slice.all.filter(slice => not taken.has(slice))
}
