// Why whatever really happens to a cake is among the outcomes that were forecast.
part of forecast

spec fn values_after(scene: Scene, seat: Seat, cut: Cut, possible: Spots) -> [Int; 3] {
  opaque
  eaten = per_slice(slice => u32(scene.topping_points(seat, cut, slice)))
  scene.belief(seat, [], cut).values_among(possible, eaten, cut)
}

// Whether the first `count` findings have been added to the ways of the picks that they lead to.
spec fn are_counted(ways: PickWays, values: [[Int; 3]], left: [Slice], count: Int) -> Bool {
  0 <= count <= values.size
    and count <= findings.all.size
    and not left.is_empty()
    and (every slice in 0..3 {
      every bean in 0..spot_count { ways[slice][bean] >= 0 }
    })
    and every index in 0..count {
      finding = findings.all[index]
      every bean in 0..spot_count {
        if finding.possible[bean] {
          ways[Int(belief.best_of(values[index], left))][bean] >= finding.ways
        }
      }
    }
}

// Whether, with the bean at this spot, some finding leads the guest to pick this slice.
spec fn may_pick(
  scene: Scene,
  seat: Seat,
  cut: Cut,
  left: [Slice],
  bean: Spot,
  slice: Slice,
) -> Bool {
  opaque
  not left.is_empty() and left.size <= 3 and any finding in findings.all {
    finding.possible[bean]
      and finding.ways > 0
      and belief.best_of(values_after(scene, seat, cut, finding.possible), left) == slice
  }
}

// A forecast values the slices just as a guest with these probes really does.
proof fn same_values(scene: Scene, seat: Seat, probes: [Probe], cut: Cut, possible: Spots) {
  require every spot in 0..spot_count { possible[spot] == cake.allows(probes, spot) }
  claim values_after(scene, seat, cut, possible)
    == scene.belief(seat, probes, cut).values(scene.appetite(seat), cut)

  spec unprobed = scene.belief(seat, [], cut)
  spec appetite = scene.appetite(seat)
  prove scene.belief(seat, probes, cut) == unprobed.given(probes)
  belief.values_agree(unprobed, probes, possible, appetite, cut)
}

proof fn real_pick_may_be(
  scene: Scene,
  seat: Seat,
  probes: [Probe],
  cut: Cut,
  left: [Slice],
  bean: Spot,
  slice: Slice,
) {
  require findings.are_complete()
  require cake.is_usual_turn(probes, chooser_probes)
    and cake.allows(probes, bean)
    and 1 <= left.size <= 3
  require slice == scene.pick(seat, probes, cut, left)
  claim may_pick(scene, seat, cut, left, bean, slice)

  findings.none_is_missing(probes, bean)
  spec found = findings.all.first_where(
    finding => finding.possible == findings.left_by(probes) and finding.ways > 0
  )
  if found is some(finding) {
    same_values(scene, seat, probes, cut, finding.possible)
    prove finding.possible[bean]
  }
}

spec fn slices_by_seat(past: Round) -> [Slice; seat_count] {
  [past.slice_of(player), past.slice_of(first_seat), past.slice_of(second_seat)]
}

proof fn what_happens_was_forecast(past: Round) {
  require past.scene.cutter == player and findings.are_complete()
  claim if Forecast(past.scene, past.probes[player], past.cut) returns forecast {
    includes(forecast.outcomes, past.cake.bean, slices_by_seat(past))
  }

  spec scene = past.scene
  spec cut = past.cut
  spec bean = past.cake.bean
  spec slices = slices_by_seat(past)
  spec first = slices[first_seat]
  spec second = slices[second_seat]
  prove past.picks == [first, second, slices[player]]
  prove sharings.has(slices)

  // The picks are in the order of choosing, so these bounds count turns, and aren't seats.
  prove past.picks[..0] == [] and past.picks[..1] == [first]
  prove round.is_usual_pick(scene, first_seat, past.probes[first_seat], cut, [], first)
  prove round.is_usual_pick(scene, second_seat, past.probes[second_seat], cut, [first], second)
  prove slices_left([]) == Slice.all
  real_pick_may_be(scene, first_seat, past.probes[first_seat], cut, Slice.all, bean, first)

  spec left = slices_left([first])
  real_pick_may_be(scene, second_seat, past.probes[second_seat], cut, left, bean, second)
}
