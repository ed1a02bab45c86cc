// Why whatever really happens to a cake is among the outcomes that were forecast.
part of forecast

spec fn values_after(scene: Scene, seat: Seat, cut: Cut, possible: Spots) -> [Int; 3] {
  opaque
  eaten = per_slice(slice => u32(scene.topping_points(seat, cut, slice)))
  scene.belief(seat, [], cut).values_among(possible, eaten, cut)
}

// Whether the first `count` findings have been added to the ways of the picks that they lead to.
spec fn are_counted(ways: PickWays, values: [[Int; 3]], left: [Slice], count: Int) -> Bool {
  0 <= count <= values.size
    and count <= findings.all.size
    and not left.is_empty()
    and (every slice in 0..3 {
      every bean in 0..spot_count { ways[slice][bean] >= 0 }
    })
    and every index in 0..count {
      finding = findings.all[index]
      every bean in 0..spot_count {
        if finding.possible[bean] {
          ways[Int(belief.best_of(values[index], left))][bean] >= finding.ways
        }
      }
    }
}

// Whether, with the bean at this spot, some finding leads the guest to pick this slice.
spec fn may_pick(
  scene: Scene,
  seat: Seat,
  cut: Cut,
  left: [Slice],
  bean: Spot,
  slice: Slice,
) -> Bool {
  opaque
  not left.is_empty() and left.size <= 3 and any finding in findings.all {
    finding.possible[bean]
      and finding.ways > 0
      and belief.best_of(values_after(scene, seat, cut, finding.possible), left) == slice
  }
}

// A forecast values the slices just as a guest with these probes really does.
proof fn same_values(scene: Scene, seat: Seat, probes: [Probe], cut: Cut, possible: Spots) {
  require every spot in 0..spot_count { possible[spot] == cake.allows(probes, spot) }
  claim values_after(scene, seat, cut, possible)
    == scene.belief(seat, probes, cut).values(scene.appetite(seat), cut)

  spec unprobed = scene.belief(seat, [], cut)
  spec appetite = scene.appetite(seat)
  prove scene.belief(seat, probes, cut) == unprobed.given(probes)
  belief.values_agree(unprobed, probes, possible, appetite, cut)
}

proof fn real_pick_may_be(
  scene: Scene,
  seat: Seat,
  probes: [Probe],
  cut: Cut,
  left: [Slice],
  bean: Spot,
  slice: Slice,
) {
  require findings.are_complete()
  require cake.is_usual_turn(probes, chooser_probes)
    and cake.allows(probes, bean)
    and 1 <= left.size <= 3
  require slice == scene.pick(seat, probes, cut, left)
  claim may_pick(scene, seat, cut, left, bean, slice)

  findings.none_is_missing(probes, bean)
  spec found = findings.all.first_where(
    finding => finding.possible == findings.left_by(probes) and finding.ways > 0
  )
  if found is some(finding) {
    same_values(scene, seat, probes, cut, finding.possible)
    prove finding.possible[bean]
  }
}

proof fn what_happens_was_forecast(past: Round) {
  require past.scene.cutter == player and findings.are_complete()
  claim if Forecast(past.scene, past.probes[player], past.cut) returns forecast {
    includes(forecast.outcomes, past.cake.bean, [
      past.slice_of(0),
      past.slice_of(1),
      past.slice_of(2),
    ])
  }

  spec slices = [past.slice_of(0), past.slice_of(1), past.slice_of(2)]
  prove past.scene.order() == [1, 2, 0]
  prove slices == [past.picks[2], past.picks[0], past.picks[1]]
  prove sharings.has(slices)
  prove past.picks[..0] == [] and past.picks[..1] == [slices[1]]
  prove round.is_usual_pick(past.scene, 1, past.probes[1], past.cut, [], slices[1])
  prove round.is_usual_pick(past.scene, 2, past.probes[2], past.cut, [slices[1]], slices[2])
  prove slices_left([]) == Slice.all
  real_pick_may_be(past.scene, 1, past.probes[1], past.cut, Slice.all, past.cake.bean, slices[1])
  real_pick_may_be(
    past.scene,
    2,
    past.probes[2],
    past.cut,
    slices_left([slices[1]]),
    past.cake.bean,
    slices[2],
  )
  prove cake.allows(past.probes[player], past.cake.bean)
  prove may_pick(past.scene, 1, past.cut, Slice.all, past.cake.bean, slices[1])
  prove may_pick(past.scene, 2, past.cut, slices_left([slices[1]]), past.cake.bean, slices[2])
}
