// One cake, from the first probe to the crown.
import random { Rng }
import ./belief { expected_points }
import ./cake { Cake, Probe }
import ./cutting { Plan }
import ./guests { Seat, seat_count }
import ./ring { Cut, Slice, Spot }
import ./scene { Scene, slices_left }
import ./tastes { crown_points }

// What the player is told. The probes are always the player's own, and all of them so far.
pub type Event = felt(List<Probe>) | cut(List<Probe>, Cut) | picked(Seat, Slice)

// Whoever is in the player's seat. Like a computer guest, they get the scene and their own probes.
pub trait Player {
  type Failure
  probe(edit self, scene: Scene, probes: [Probe]) -> Spot fails Self.Failure
  cut(edit self, scene: Scene, probes: [Probe]) -> Cut fails Self.Failure

  pick(edit self, scene: Scene, probes: [Probe], cut: Cut, left: [Slice]) -> Slice
    fails Self.Failure
    require not left.is_empty()
    claim if succeeds { left.has(result) }

  notice(edit self, scene: Scene, event: Event)
}

// A cake that has been shared out.
pub type Round {
  pub readonly scene: Scene,
  pub readonly cake: Cake,
  pub readonly probes: [List<Probe>; seat_count],
  pub readonly plan: Plan?,  // This is none if the player cut.
  pub readonly cut: Cut,
  pub readonly picks: [Slice; seat_count],  // These are in the order of choosing.
}
  // No two guests got the same slice.
  claim @picks[0] != @picks[1] and @picks[0] != @picks[2] and @picks[1] != @picks[2]
  // The toppings that the table saw are the cake's.
  claim @scene.toppings == @cake.toppings
  // Every knife felt the bean where it is now.
  claim every seat in 0..seat_count { cake.allows(@probes[seat], @cake.bean) }
  // No computer guest passed over a slice that they valued more.
  claim every turn in 0..seat_count {
    every later in turn..seat_count {
      is_content(
        @scene,
        @scene.order()[turn],
        @probes[@scene.order()[turn]],
        @cut,
        @picks[turn],
        @picks[later],
      )
    }
  }
  // Each computer guest probed in their usual way, and picked from what was left by their own rule.
  claim every seat in 1..seat_count {
    cake.is_usual_turn(@probes[seat], @scene.probes_allowed(seat))
  }
  claim every turn, seat in @scene.order() {
    is_usual_pick(@scene, seat, @probes[seat], @cut, @picks[..turn], @picks[turn])
  }

pub spec fn is_usual_pick(
  scene: Scene,
  seat: Seat,
  probes: [Probe],
  cut: Cut,
  taken: [Slice],
  got: Slice,
) -> Bool {
  opaque
  seat == guests.player
    or taken.size < seat_count and got == scene.pick(seat, probes, cut, slices_left(taken))
}

spec fn is_content(
  scene: Scene,
  seat: Seat,
  probes: [Probe],
  cut: Cut,
  got: Slice,
  other: Slice,
) -> Bool {
  (belief, appetite) = (scene.belief(seat, probes, cut), scene.appetite(seat))
  seat == guests.player
    or expected_points(belief, appetite, cut, other) <= expected_points(belief, appetite, cut, got)
}

// Whether these are the probes that this guest made, in their turn with the knife.
spec fn is_own(guest: Seat, probes: [Probe]) -> Bool {
  any probe_cake(_, seat, _, _, _) returned felt { seat == guest and felt == probes }
}

// The dice for a computer guest's next decision. Each has its own, which go by nothing but the
// cake's luck, the seat and how far that guest has probed, so no secret can shift another's rolls.
fn dice(luck: u64, seat: Seat, probes_made: Size) -> Rng {
  random.stream(luck, probes_made * seat_count + seat)
}

pub fn play<P: Player>(scene: Scene, baked: Cake, edit player: P, luck: u64) -> Round {
  require scene.toppings == baked.toppings

  // The cake that's served is the one that was baked.
  claim if succeeds { result.cake == baked and result.scene == scene }

  // Each guest has one turn with the knife, and the round records what they felt.
  claim probe_cake.calls.size <= seat_count
  claim before probe_cake(seen, _, probed, _, _) { seen == scene and probed == baked }
  claim if succeeds {
    every seat: Seat { is_own(seat, result.probes[seat]) }
  }

  // Nobody peeks: whoever cuts or picks is handed this scene, and what their own knife felt.
  claim before cutting.choose_cut(seen, cutter, probes, _) {
    seen == scene
      and scene.guests.character(scene.cutter) == cutter
      and is_own(scene.cutter, probes)
  }

  claim before take_slice(seen, seat, probes, _, _, _) { seen == scene and is_own(seat, probes) }

  // Nor do their dice carry a secret: they come from the luck that this function was given.
  claim before probe_cake(_, _, _, _, given) { given == luck }
  claim before cutting.choose_cut(_, _, probes, rng) {
    identical(rng, dice(luck, scene.cutter, probes.size))
  }

  // Nor does this function, which knows where the bean is, redo or overrule what they decide.
  claim cutting.choose_cut.calls.size <= 1 and take_slice.calls.size <= seat_count
  claim if succeeds and scene.cutter != guests.player {
    any cutting.choose_cut returned made { result.plan == made.0 and result.cut == made.1 }
  }

  claim if succeeds {
    every turn in 0..seat_count {
      slice = result.picks[turn]
      take_slice(seat: scene.order()[turn]) returned slice
    }
  }

  probes = [
    probe_cake(scene, 0, baked, edit player, luck),
    probe_cake(scene, 1, baked, edit player, luck),
    probe_cake(scene, 2, baked, edit player, luck),
  ]

  (plan, cut) = cut_cake(scene, probes[scene.cutter], edit player, luck)
  player.notice(scene, :cut(probes[guests.player], cut))

  order = scene.order()
  first = take_slice(scene, order[0], probes[order[0]], cut, [], edit player)
  second = take_slice(scene, order[1], probes[order[1]], cut, [first], edit player)
  third = take_slice(scene, order[2], probes[order[2]], cut, [first, second], edit player)
  Round { scene, cake: baked, probes, plan, cut, picks: [first, second, third] }
}

// Whether these are just the probes that the knife has made so far, in order.
spec fn are_all_felt(probes: [Probe]) -> Bool {
  probes.map(probe => some(probe)) == Cake.probe.calls.map(call => call.result)
}

// A guest probes until their turn is up, or they know where the bean is.
fn probe_cake<P: Player>(
  scene: Scene,
  seat: Seat,
  baked: Cake,
  edit player: P,
  luck: u64,
) -> List<Probe> {
  claim if succeeds { cake.allows(result, baked.bean) }
  claim if succeeds {
    are_all_felt(result) and result.size <= scene.probes_allowed(seat)
  }

  // Nobody's turn is cut short while they still don't know where the bean is.
  claim if succeeds {
    result.size == scene.probes_allowed(seat) or cake.located(result) is not none
  }

  // Nor does it go on once they do.
  claim if succeeds {
    every made in 0..result.size { cake.located(result[..made]) is none }
  }

  // A computer guest only tries a spot that leaves the fewest possible spots at worst.
  claim if succeeds and seat != guests.player {
    cake.is_usual_turn(result, scene.probes_allowed(seat))
  }

  // A computer guest chooses each spot once, from what they've felt and with their own dice, and
  // the knife goes there.
  claim before cake.next_probe(known, _) {
    are_all_felt(known) and cake.next_probe.calls.size == known.size
  }

  claim before cake.next_probe(known, rng) { identical(rng, dice(luck, seat, known.size)) }
  claim before Cake.probe(_, spot) { seat == guests.player or last cake.next_probe returned spot }

  var probes = List<Probe>()
  while probes.size < scene.probes_allowed(seat) and cake.located(probes) is none {
    invariant seat == guests.player
      or every made in 0..probes.size { cake.is_best_probe(probes[..made], probes[made].spot) }

    if seat == guests.player {
      probes.push(baked.probe(player.probe(scene, probes)))
      player.notice(scene, :felt(copy probes))
    } else {
      var rng = dice(luck, seat, probes.size)
      probes.push(baked.probe(cake.next_probe(probes, edit rng)))
    }
  }

  probes
}

fn cut_cake<P: Player>(scene: Scene, probes: [Probe], edit player: P, luck: u64) -> (Plan?, Cut) {
  cutter = scene.guests.character(scene.cutter) else return (none, player.cut(scene, probes))
  var rng = dice(luck, scene.cutter, probes.size)
  (plan, cut) = cutting.choose_cut(scene, cutter, probes, edit rng)
  (plan, cut)
}

fn take_slice<P: Player>(
  scene: Scene,
  seat: Seat,
  probes: [Probe],
  cut: Cut,
  taken: [Slice],
  edit player: P,
) -> Slice {
  require taken.size < seat_count
  claim if succeeds { not taken.has(result) }
  claim if succeeds {
    every other: Slice {
      taken.has(other) or is_content(scene, seat, probes, cut, result, other)
    }
  }

  // Not even a tie is settled by anything that the guest wasn't handed.
  claim if succeeds and seat != guests.player {
    result == scene.pick(seat, probes, cut, slices_left(taken))
  }

  left = slices_left(taken)
  slice = if seat == guests.player and left.size > 1 {
    player.pick(scene, probes, cut, left)
  } else {
    scene.pick(seat, probes, cut, left)
  }

  player.notice(scene, :picked(seat, slice))
  slice
}

fn Round.turn_of(self, seat: Seat) -> Int {
  claim @scene.order()[result] == seat

  (seat - @scene.cutter - 1).floor_mod(seat_count)
}

pub fn Round.slice_of(self, seat: Seat) -> Slice {
  // Each guest gets the slice that was chosen in their own turn, and the cutter's was chosen last.
  claim every turn in 0..seat_count { (@scene.order()[turn] == seat) == (result == @picks[turn]) }
  claim (seat == @scene.cutter) == (result == @picks[seat_count - 1])

  @picks[@turn_of(seat)]
}

// Whichever seat cuts, no two guests end up with the same slice.
pub proof fn one_slice_each(round: Round, seat: Seat, other: Seat) {
  claim (round.slice_of(seat) == round.slice_of(other)) == (seat == other)
}

// Replays the picks with no computer guest reading the cut, and returns each seat's slice. The
// player keeps their own pick if it's still there.
pub fn Round.unread_slices(self) -> [Slice; seat_count] {
  // No slice goes to two guests.
  claim result[0] != result[1] and result[0] != result[2] and result[1] != result[2]

  // If the player chose first, that pick stands.
  claim if @scene.order()[0] == guests.player { result[guests.player] == @picks[0] }

  // Each computer guest goes by their own probes and tastes, among the slices that would be left.
  claim every turn, seat in @scene.order() {
    left = slices_left(@scene.order()[..turn].map(earlier => result[earlier]))
    seat == guests.player or result[seat] == @scene.unread_pick(seat, @probes[seat], @cut, left)
  }

  order = @scene.order()
  first = @unread_pick(order[0], [])
  second = @unread_pick(order[1], [first])
  picks = [first, second, @unread_pick(order[2], [first, second])]
  [picks[@turn_of(0)], picks[@turn_of(1)], picks[@turn_of(2)]]
}

// One turn of that replay.
fn Round.unread_pick(self, seat: Seat, taken: [Slice]) -> Slice {
  if seat == guests.player and not taken.has(@slice_of(seat)) { return @slice_of(seat) }
  @scene.unread_pick(seat, @probes[seat], @cut, slices_left(taken))
}

pub fn Round.bean_slice(self) -> Slice { @cut.slice_at(@cake.bean) }

pub fn Round.crowned(self) -> Seat {
  // One guest's slice holds the bean, and nobody else's does.
  claim every seat: Seat {
    ring.covers(@cut, @slice_of(seat), @cake.bean) == (seat == result)
  }

  turn = @picks.find(@bean_slice()) else panic("every slice is taken")
  @scene.order()[turn]
}

pub fn Round.topping_points(self, seat: Seat) -> Int {
  // A guest scores each spot of their own slice, by their own taste.
  claim result == range_list(0, ring.spot_count).sum(spot => {
    if ring.covers(@cut, @slice_of(seat), spot) {
      Int(@scene.guests.tastes[seat].liking(@cake.toppings[spot]))
    } else {
      0
    }
  })

  @scene.topping_points(seat, @cut, @slice_of(seat))
}

pub fn Round.points(self, seat: Seat) -> Int {
  // The crown's points go with the bean.
  claim result - @topping_points(seat)
    == if ring.covers(@cut, @slice_of(seat), @cake.bean) { crown_points } else { 0 }

  @topping_points(seat) + if seat == @crowned() { crown_points } else { 0 }
}

// Each cake's crown is paid for once.
pub proof fn one_crown(round: Round) {
  claim round.points(0) + round.points(1) + round.points(2)
    == round.topping_points(0) + round.topping_points(1) + round.topping_points(2) + crown_points
}
