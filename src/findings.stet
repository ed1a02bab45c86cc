// All that a computer guest may have found out before choosing a slice, and how likely each is.
import ./cake { Feel, Probe }
import ./ring { spot_count }
import ./scene { chooser_probes }

// Wherever the bean is, a chooser's turn with the knife can go in this many equally likely ways.
// There are 18 first probes, and then 4 second ones after a bump, or 13 after crumbs.
pub const turn_ways = spot_count * 4 * 13

pub type Spots = [Bool; spot_count]

// The spots that a turn leaves possible. If the bean is at one of them, then that many of the
// turn's ways end so.
pub data Finding { possible: Spots, ways: u16 }

pub const all: List<Finding> = list_findings()

pub fn left_by(probes: [Probe]) -> Spots { ring.per_spot(spot => cake.allows(probes, spot)) }

fn list_findings() -> List<Finding> {
  var ways_to = Map<Spots, Int>()
  follow([], turn_ways, edit ways_to)
  ways_to.map((possible, ways) => Finding { possible, ways: u16(ways) })
}

// Shares a turn's ways among the probes that could come next, until the turn is over.
fn follow(probes: [Probe], ways: Int, edit ways_to: Map<Spots, Int>) {
  if cake.possible_spots(probes).is_empty() { return }
  if probes.size == chooser_probes or cake.located(probes) is not none {
    ways_to.get_or_insert(left_by(probes), 0) += ways
    return
  }

  spots = cake.best_probes(probes)
  if ways % spots.size != 0 { panic("turn_ways can be shared out evenly") }
  for spot in spots {
    for felt in Feel.all {
      follow(probes + [Probe { spot, felt }], ways / spots.size, edit ways_to)
    }
  }
}
