// What a slice scores: points for its toppings, which differ by guest, and points for the crown.
import random { Rng }
import ./cake { Topping, Toppings }
import ./ring { spot_count }

// The crown has to outweigh a slice of toppings by enough that a suspicious sliver is worth a risk.
pub const crown_points = 30

pub type Liking = u16 where it <= 3

// The points that a guest gets for one spot of each topping.
pub data Tastes { cherry: Liking, almond: Liking, sugar: Liking, orange: Liking }

// Every guest loves one topping, likes one, will eat one and leaves one.
pub fn Tastes.random(edit rng: Rng) -> Tastes {
  var likings: [Liking; 4] = [0, 1, 2, 3]
  rng.shuffle(edit likings)
  Tastes { cherry: likings[0], almond: likings[1], sugar: likings[2], orange: likings[3] }
}

pub fn Tastes.liking(self, topping: Topping) -> Liking {
  match topping {
    :cherry => @cherry
    :almond => @almond
    :sugar => @sugar
    :orange => @orange
  }
}

// The points that one guest would get for each spot of one cake.
pub type Appetite = [u16; spot_count]

pub fn Tastes.appetite(self, toppings: Toppings) -> Appetite {
  claim every spot in 0..spot_count { result[spot] == @liking(toppings[spot]) }

  ring.per_spot(spot => u16(@liking(toppings[spot])))
}
