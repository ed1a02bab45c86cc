// A run of cakes at one table, with the scores and the trust that carry over between them.
import random
import ./cake { Cake }
import ./guests { Guests, Seat, seat_count, seats }
import ./reading { Trust }
import ./round { Player, Round }
import ./scene { Scene }

pub type Party {
  pub readonly guests: Guests,
  pub readonly rounds: List<Round> = [],
  pub readonly seed: Int,
}
  // Every bean, however long ago it was found, is where the seed baked it.
  claim every index, past in @rounds { past.cake == bake_for(@seed, index).0 }
  // Every cake was shared by these guests, each with their own trust in the one whose turn it was.
  claim every index, past in @rounds { follows(past.scene, @guests, @rounds[..index]) }

// Whether the scene is right for the cake that comes after the earlier ones.
spec fn follows(scene: Scene, guests: Guests, earlier: [Round]) -> Bool {
  scene.guests == guests and scene.cutter == (earlier.size + 1) % seat_count and every seat: Seat {
    scene.trust[seat] == earned_trust(guests.first_trust(seat), scene.cutter, earlier)
  }
}

// Each cake has its own stream, so a seed bakes the same cakes however they're played. This
// returns that stream's next number too, as the luck that the guests' dice come from.
fn bake_for(seed: Int, index: Int) -> (Cake, u64) {
  var rng = random.stream(seed, index + 1)
  baked = cake.bake(edit rng)
  (baked, rng.next())
}

pub fn Party.new(seed: Int) -> Party {
  var rng = random.stream(seed, 0)
  Party { guests: Guests.invite(edit rng), seed }
}

// The knife goes round the table. The player gets it last, having seen two cuts.
pub fn Party.next_cutter(self) -> Seat { (@rounds.size + 1) % seat_count }

// What a reader's first trust in a cutter has come to after these rounds. It has moved once for
// each of that cutter's own cuts, in order, judged by that cutter's taste.
spec fn earned_trust(first: Trust, cutter: Seat, rounds: [Round]) -> Trust {
  last = rounds.last() else return first
  before = earned_trust(first, cutter, rounds[..rounds.size - 1])
  if last.scene.cutter != cutter { return before }
  reading.trust_after(before, last.scene.appetite(cutter), last.cut, last.cake.bean)
}

spec fn felt_fooled_by(cutter: Seat, past: Round) -> Bool {
  past.scene.cutter == cutter
    and reading.guests_feel_fooled(past.scene.appetite(cutter), past.cut, past.cake.bean)
}

// Everyone has seen where each earlier bean turned up, so this is no secret.
pub fn Party.trust(self, reader: Seat, cutter: Seat) -> Trust {
  claim result == earned_trust(@guests.first_trust(reader), cutter, @rounds)

  // Nobody loses trust unless a cut of their own left the guests feeling fooled.
  claim result >= @guests.first_trust(reader)
    or any past in @rounds { felt_fooled_by(cutter, past) }

  var trust = @guests.first_trust(reader)
  for past in @rounds {
    if past.scene.cutter != cutter { continue }
    trust = reading.trust_after(trust, past.scene.appetite(cutter), past.cut, past.cake.bean)
  }

  trust
}

// Bakes and shares out one more cake. If the player leaves partway, it doesn't count.
pub fn Party.serve<P: Player>(edit self, edit player: P) -> Round {
  claim if succeeds { @rounds == old @rounds + [result] } else { @rounds == old @rounds }
  claim @guests == old @guests and @seed == old @seed

  // One cake is baked and played, and that's the one that's served, with its bean where it was.
  claim cake.bake.calls.size <= 1 and round.play.calls.size <= 1
  claim if succeeds {
    cake.bake returned result.cake and round.play returned result
  }

  // The scene that the guests act on has the right cutter, and each seat's own trust in them.
  claim before round.play(scene, baked, _, _) {
    scene.toppings == baked.toppings and follows(scene, old @guests, old @rounds)
  }

  // The guests' dice don't repeat the rolls that placed the bean.
  claim before round.play(_, _, _, luck) { luck == bake_for(old @seed, (old @rounds).size).1 }

  (baked, luck) = bake_for(@seed, @rounds.size)
  cutter = @next_cutter()
  trust = [@trust(0, cutter), @trust(1, cutter), @trust(2, cutter)]
  scene = Scene { guests: @guests, toppings: baked.toppings, cutter, trust }
  served = round.play(scene, baked, edit player, luck)
  @rounds.push(served)
  served
}

pub fn Party.score(self, seat: Seat) -> Int { @rounds.sum(past => past.points(seat)) }

// Scores start at nothing, and a cake adds to each just what that guest got from it.
pub proof fn scores_carry_over(before: Party, after: Party, served: Round, seat: Seat) {
  claim if before.rounds.is_empty() { before.score(seat) == 0 }
  claim if after.rounds == before.rounds + [served] {
    after.score(seat) == before.score(seat) + served.points(seat)
  }
}

pub fn Party.crowns(self, seat: Seat) -> Int { @rounds.count(past => past.crowned() == seat) }

// Guests who tie for the best score share the win.
pub fn Party.winners(self) -> List<Seat> {
  claim not result.is_empty()
  claim every seat: Seat {
    result.has(seat) == (@score(seat) == max(@score(0), max(@score(1), @score(2))))
  }

  seats.filter(seat => seats.all(other => @score(other) <= @score(seat)))
}
