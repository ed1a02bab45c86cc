// Who is at the table.
import random { Rng }
import ./reading { Trust }
import ./tastes { Tastes }

pub const seat_count = 3
pub type Seat = Int where 0 <= it < seat_count
pub const seats: [Seat; seat_count] = [0, 1, 2]
pub const player: Seat = 0

// The computer guests' seats, in the order that they choose when the player cuts.
pub const rival_seats: [Seat; 2] = [1, 2]

// A computer guest. `trust` is what they give a cutter at first. When they cut, and have felt the
// bean, they think of a decoy or of a poker face that percent of the time.
pub table Character | title: Str | trust: Trust | decoys: Int | poker_faces: Int {
  odile             | "Odile"    | 90           | 5           | 15
  felix             | "Felix"    | 75           | 60          | 10
  marta             | "Marta"    | 55           | 10          | 55
  anton             | "Anton"    | 80           | 25          | 25
}

pub table manner(character: Character) -> Str {
  :odile => "believes everyone, and can hardly keep a secret"
  :felix => "would rather fool you than win"
  :marta => "gives little away, and believes less"
  :anton => "has played for sixty winters, and knows every trick"
}

// How far computer guests suppose that the player trusts a cutter at first.
const supposed_trust: Trust = 80

pub data Guests { rivals: [Character; 2], tastes: [Tastes; seat_count] }

pub fn Guests.invite(edit rng: Rng) -> Guests {
  invited = rng.sample(Character.all, 2)
  Guests {
    rivals: [invited[0], invited[1]],
    tastes: [Tastes.random(edit rng), Tastes.random(edit rng), Tastes.random(edit rng)],
  }
}

// Returns none for the player.
pub fn Guests.character(self, seat: Seat) -> Character? {
  claim [none, some(@rivals[0]), some(@rivals[1])][seat] == result

  if seat == player { none } else { @rivals[seat - 1] }
}

pub fn Guests.first_trust(self, seat: Seat) -> Trust { @character(seat)?.trust else supposed_trust }
