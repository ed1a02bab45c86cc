// What other tests share: a table, a cake, two cuts, a player and a way to compare texts.
import ./cake { Probe, Toppings }
import ./guests { Guests, Seat }
import ./ring { Cut, Slice, Spot }
import ./round { Event, Player }
import ./scene { Scene }
import ./tastes { Tastes }

// Laid out as @@@%%***~~@@%%**~~.
pub const toppings: Toppings = ring.per_spot(spot => match spot {
  0..=2 | 10..=11 => :cherry
  3..=4 | 12..=13 => :almond
  5..=7 | 14..=15 => :sugar
  else => :orange
})

// The player, Odile and Marta.
pub const trio = Guests {
  rivals: [:odile, :marta],
  tastes: [
    Tastes { cherry: 0, almond: 3, sugar: 2, orange: 1 },
    Tastes { cherry: 1, almond: 0, sugar: 3, orange: 2 },
    Tastes { cherry: 2, almond: 1, sugar: 0, orange: 3 },
  ],
}

pub fn scene_with(cutter: Seat) -> Scene {
  Scene {
    guests: trio,
    toppings,
    cutter,
    trust: [trio.first_trust(0), trio.first_trust(1), trio.first_trust(2)],
  }
}

pub const thirds = Cut { a: 0, b: 6, c: 12 }

// Slice A is one spot wide. With `toppings` it's a cherry, which the player doesn't care for.
pub const sliver = Cut { a: 0, b: 1, c: 9 }

// A player who always probes the same spots, cuts the same way, and takes the same slice if it's
// left.
pub data Stubborn {
  spots: [Spot; scene.cutter_probes] = [0, 3, 6, 9],
  cut: Cut = sliver,
  wanted: Slice = :a,
  events: List<Event> = [],
}

pub Stubborn is Player {
  fn probe(edit self, _scene: Scene, probes: [Probe]) -> Spot { @spots[probes.size] }
  fn cut(edit self, _scene: Scene, _probes: [Probe]) -> Cut { @cut }

  fn pick(edit self, _scene: Scene, _probes: [Probe], _cut: Cut, left: [Slice]) -> Slice {
    if left.has(@wanted) { @wanted } else { left[0] }
  }

  fn notice(edit self, _scene: Scene, event: Event) { @events.push(event) }
}

// The text with single spaces between its words, so that a test can ignore padding and wrapping.
pub fn squeezed(text: Str) -> Text { text.words().list().join(" ") }
