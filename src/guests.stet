// Who is at the table.
import arrays
import random { Rng }
import ./reading { Trust }
import ./tastes { Tastes }

pub const seat_count = 3
pub type Seat = Int where 0 <= it < seat_count
pub const seats: [Seat; seat_count] = [0, 1, 2]
pub const player: Seat = 0

// A computer guest. `trust` is what they give a cutter at first. As the cutter, they think of
// cutting a decoy, or of keeping a poker face, that percent of the time.
pub table Character | title: Str | trust: Trust | decoys: Int | poker_faces: Int | manner: Str {
  odile             | "Odile"    | 90           | 15          | 15               | "believes everyone, and can hardly keep a secret"
  felix             | "Felix"    | 75           | 65          | 15               | "would rather fool you than win"
  marta             | "Marta"    | 60           | 20          | 60               | "gives little away, and believes less"
  anton             | "Anton"    | 80           | 35          | 30               | "has played for sixty winters, and knows every trick"
}

// How far computer guests suppose that the player trusts a cutter at first.
const supposed_trust: Trust = 80

pub data Guests { rivals: [Character; 2], tastes: [Tastes; seat_count] }

pub fn Guests.invite(edit rng: Rng) -> Guests {
  invited = rng.sample(Character.all, 2)
  Guests {
    rivals: [invited[0], invited[1]],
    tastes: arrays.filled_by(_ => Tastes.random(edit rng)),
  }
}

// Returns none for the player.
pub fn Guests.character(self, seat: Seat) -> Character? {
  if seat == player { none } else { @rivals[seat - 1] }
}

pub fn Guests.first_trust(self, seat: Seat) -> Trust { @character(seat)?.trust else supposed_trust }
