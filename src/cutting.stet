// How a computer guest cuts.
//
// A cutter plans what to appear to believe about the bean. They look for cuts whose slices would be
// about equally good by that belief, and choose the one that should leave them the most.
import random { Rng }
import ./belief { Belief }
import ./cake { Probe }
import ./guests { Character }
import ./ring { Cut, Slice, Spot }
import ./scene { Scene }
import ./tastes { Appetite }

// The plans other than `honest` are the tricks.
pub type Plan =
  | honest       // Appear to believe what the knife felt.
  | poker_face   // Appear to have felt nothing.
  | decoy(Spot)  // Appear to have found the bean at this spot, where the cutter knows it isn't.

// How many points more uneven than it has to be a cut may be, and still fit the plan.
const slack_points = 2

pub fn choose_cut(scene: Scene, cutter: Character, probes: [Probe], edit rng: Rng) -> (Plan, Cut) {
  // Only a cutter who has felt something plays a trick, and a decoy is never where the bean may be.
  claim if probes.all(probe => probe.felt == :crumbs) { result.0 == :honest }
  claim if result.0 is :decoy(spot) { not cake.allows(probes, spot) }

  plan = think_of_plan(cutter, probes, edit rng)
  cut = cut_for(scene, plan, probes, edit rng)

  // Nobody cuts a decoy that they expect to be left with.
  if plan is :decoy(spot) and expected_leftover(scene, cut) == cut.slice_at(spot) {
    return (:honest, cut_for(scene, :honest, probes, edit rng))
  }

  (plan, cut)
}

// A cutter who has felt only crumbs has no secret to protect, and cuts honestly.
fn think_of_plan(cutter: Character, probes: [Probe], edit rng: Rng) -> Plan {
  if probes.all(probe => probe.felt == :crumbs) { return :honest }

  roll = rng.below(100)
  if roll < cutter.decoys {
    empty_spots = ring.all_spots.filter(spot => not cake.allows(probes, spot))
    return :decoy(rng.choice(empty_spots) else panic("any probe rules out some spot"))
  }

  if roll < cutter.decoys + cutter.poker_faces { :poker_face } else { :honest }
}

fn apparent_belief(plan: Plan, known: Belief) -> Belief {
  match plan {
    :honest => known
    :poker_face => Belief.blank()
    :decoy(spot) => Belief.blank().given([Probe { spot, felt: :bean }])
  }
}

fn cut_for(scene: Scene, plan: Plan, probes: [Probe], edit rng: Rng) -> Cut {
  appetite = scene.appetite(scene.cutter)
  known = Belief.blank().given(probes)
  apparent = apparent_belief(plan, known)

  var cuts = ring.all_cuts()
  if plan is :decoy(spot) {
    cuts.retain(cut => cut.total(cut.slice_at(spot), known.weights) == 0)
  }

  least = cuts.map(cut => unevenness(apparent, appetite, cut)).min() else panic("there's a cut")
  cuts.retain(cut => unevenness(apparent, appetite, cut) <= least + slack_points * apparent.total())

  rng.shuffle(edit cuts)  // Breaks ties at random.
  cuts.max_by(cut => known.value(appetite, cut, expected_leftover(scene, cut)))
    else panic("the most even cut fits the plan")
}

// The gap in value between the best slice and the worst.
fn unevenness(apparent: Belief, appetite: Appetite, cut: Cut) -> Int {
  [a, b, c] = apparent.values(appetite, cut)
  max(a, max(b, c)) - min(a, min(b, c))
}

// The slice that the others would leave if their own probes had told them nothing.
fn expected_leftover(scene: Scene, cut: Cut) -> Slice {
  var left = copy Slice.all[..]
  for seat in scene.order() {
    if seat == scene.cutter { break }
    taken = scene.pick(seat, [], cut, left)
    left.retain(slice => slice != taken)
  }

  left[0]
}
