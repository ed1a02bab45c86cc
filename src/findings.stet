// All that a computer guest may have found out before choosing a slice, and how likely each is.
import ./cake { Feel, Probe }
import ./ring { Spot, spot_count }
import ./scene { chooser_probes }

// Wherever the bean is, a chooser's turn with the knife can go in this many equally likely ways.
// There are 18 first probes, and then 4 second ones after a bump, or 13 after crumbs.
pub const turn_ways = spot_count * 4 * 13

pub type Spots = [Bool; spot_count]

// The spots that a turn leaves possible. If the bean is at one of them, then that many of the
// turn's ways end so.
pub data Finding { possible: Spots, ways: u16 }

pub const all: List<Finding> = list_findings()

pub fn left_by(probes: [Probe]) -> Spots {
  claim every spot in 0..spot_count { result[spot] == cake.allows(probes, spot) }

  ring.per_spot(spot => cake.allows(probes, spot))
}

fn list_findings() -> List<Finding> {
  var ways_to = Map<Spots, Int>()
  follow([], turn_ways, edit ways_to)
  ways_to.map((possible, ways) => Finding { possible, ways: u16(ways) })
}

// Shares a turn's ways among the probes that could come next, until the turn is over.
fn follow(probes: [Probe], ways: Int, edit ways_to: Map<Spots, Int>) {
  if cake.possible_spots(probes).is_empty() { return }
  if probes.size == chooser_probes or cake.located(probes) is not none {
    ways_to.get_or_insert(left_by(probes), 0) += ways
    return
  }

  spots = cake.best_probes(probes)
  if ways % spots.size != 0 { panic("turn_ways can be shared out evenly") }
  for spot in spots {
    for felt in Feel.all {
      follow(probes + [Probe { spot, felt }], ways / spots.size, edit ways_to)
    }
  }
}

// Tries every turn that a chooser can take. The prover can't run this, so the proofs suppose that
// it's true, and the test below shows that it is.
pub fn are_complete() -> Bool {
  ring.all_spots.all(bean => ring.all_spots.all(first => lists_turns_from(first, bean)))
}

expect are_complete()

fn lists_turns_from(first: Spot, bean: Spot) -> Bool {
  claim never panics

  one = Probe { spot: first, felt: cake.feel(first, bean) }
  if cake.located([one]) is not none { return is_listed([one]) }
  cake.best_probes([one]).all(spot => is_listed([one, Probe { spot, felt: cake.feel(spot, bean) }]))
}

fn is_listed(probes: [Probe]) -> Bool {
  possible = left_by(probes)
  all.any(finding => finding.possible == possible and finding.ways > 0)
}

// Whatever a computer chooser really felt, it's among the findings.
pub proof fn none_is_missing(probes: [Probe], bean: Spot) {
  require are_complete()
  require cake.is_usual_turn(probes, chooser_probes) and cake.allows(probes, bean)
  claim any finding in all { finding.possible == left_by(probes) and finding.ways > 0 }

  prove cake.located(probes[..0]) is none
  prove probes.size >= 1
  prove ring.all_spots[bean] == bean and ring.all_spots[probes[0].spot] == probes[0].spot
  prove lists_turns_from(probes[0].spot, bean)

  spec one = Probe { spot: probes[0].spot, felt: cake.feel(probes[0].spot, bean) }
  prove probes[..1] == [one]
  if probes.size == 2 {
    prove cake.best_probes([one]).has(probes[1].spot)
    prove probes == [one, Probe { spot: probes[1].spot, felt: cake.feel(probes[1].spot, bean) }]
  } else {
    prove probes == [one]
  }

  prove is_listed(probes)
}
