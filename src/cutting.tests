import ./fixtures { scene_with }
import ./reading { Trust }

fn found_at(bean: Spot) -> List<Probe> { [Probe { spot: bean, felt: :bean }] }

fn suspects(scene: Scene, cut: Cut) -> List<Slice> {
  reading.suspicious_slices(scene.appetite(scene.cutter), cut)
}

// The slice is the only one that the cutter has kept short of toppings, and the only one that a
// reader believes in much more for the cut. It may be too wide to be suspicious, but no other is.
//
// The first test leaves width out on purpose, since it's about making a cut and not reading one. A
// cutter who acts sure of the bean's spot counts the whole crown toward that slice, however wide it
// is, and so can only even the slices up by toppings. A sixth is half of an even share of those.
fn expect_points_at(scene: Scene, cut: Cut, meant: Slice) {
  appetite = scene.appetite(scene.cutter)
  read = reading.read_cut(appetite, cut, 80)
  for slice in Slice.all {
    expect (6 * cut.total(slice, appetite) < appetite.sum()) == (slice == meant)
    expect (read.percent(cut, slice) >= Belief.blank().percent(cut, slice) + 20) == (slice == meant)
  }

  expect suspects(scene, cut).all(slice => slice == meant)
}

test "an honest cut by someone who has found the bean points at it" {
  var rng = random.new(1)
  (scene, bean) = (scene_with(each(1, 2)), each(ring.all_spots))
  cut = cut_for(scene, :honest, found_at(bean), edit rng)
  expect_points_at(scene, cut, cut.slice_at(bean))
}

test "a poker face points nowhere" {
  var rng = random.new(1)
  scene = scene_with(each(1, 2))
  cut = cut_for(scene, :poker_face, found_at(each(ring.all_spots)), edit rng)
  expect suspects(scene, cut).is_empty()
}

test "a decoy points at a slice without the bean, even right beside it" {
  var rng = random.new(1)
  (scene, bean) = (scene_with(1), each(ring.all_spots))
  decoy = ring.clockwise(bean, each(-1, 1, 9))
  cut = cut_for(scene, :decoy(decoy), found_at(bean), edit rng)
  expect suspects(scene, cut) == [cut.slice_at(decoy)]
  expect cut.slice_at(decoy) != cut.slice_at(bean)
}

test "each character thinks of tricks as often as their habits say, after a bump or the bean" {
  var rng = random.new(1), decoys = 0, poker_faces = 0
  cutter = each(Character.all)
  probes = [Probe { spot: 12, felt: :crumbs }, Probe { spot: 4, felt: each(:bump, :bean) }]
  for _ in 0..2000 {
    match think_of_plan(cutter, probes, edit rng) {
      :decoy(_) => decoys += 1
      :poker_face => poker_faces += 1
      :honest => {}
    }
  }

  // To within three percentage points.
  expect (decoys - 20 * cutter.decoys).abs() <= 60
  expect (poker_faces - 20 * cutter.poker_faces).abs() <= 60
}

// Nobody trusts this cutter, so many a decoy is given up for an honest cut.
test "the plan that the recap reports is the one that the cut follows" {
  var rng = random.new(1)
  (scene, bean) = (Scene { ..scene_with(2), trust: [each(0, 90); 3] }, each(ring.all_spots))
  for _ in 0..5 {
    (plan, cut) = choose_cut(scene, :felix, found_at(bean), edit rng)
    match plan {
      :honest => expect_points_at(scene, cut, cut.slice_at(bean))
      :poker_face => expect suspects(scene, cut).is_empty()
      :decoy(spot) => expect_points_at(scene, cut, cut.slice_at(spot))
    }

    if plan is :decoy(spot) { expect cut.slice_at(spot) != cut.slice_at(bean) }
  }
}

fn decoys_in_100_cuts(scene: Scene, cutter: Character) -> Int {
  var rng = random.new(1), decoys = 0
  for _ in 0..100 {
    (plan, _) = choose_cut(scene, cutter, found_at(4), edit rng)
    if plan is :decoy(_) { decoys += 1 }
  }

  decoys
}

test "Felix cuts more decoys than Odile, but not every time" {
  scene = scene_with(2)
  expect 0 < decoys_in_100_cuts(scene, :odile) < decoys_in_100_cuts(scene, :felix) < 100
}

// Not to none: a slice that's poor to the cutter may still tempt others by its toppings.
test "a cutter whom nobody trusts cuts fewer decoys" {
  distrusted = Scene { ..scene_with(2), trust: [0, 0, 0] }
  expect decoys_in_100_cuts(distrusted, :felix) < decoys_in_100_cuts(scene_with(2), :felix)
}

test "nobody cuts a decoy that they expect to be left with" (seed: Int, bean: Spot, trust: Trust) {
  var rng = random.new(seed)
  scene = Scene { ..scene_with(2), trust: [trust; 3] }
  if choose_cut(scene, :felix, found_at(bean), edit rng) is (:decoy(spot), cut) {
    expect expected_leftover(scene, cut) != cut.slice_at(spot)
  }
}
