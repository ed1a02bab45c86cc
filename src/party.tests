import random { Rng }
import ./cake { Probe }
import ./cutting
import ./fixtures { Stubborn }
import ./ring { Cut, Slice, Spot }
import ./round { Event }

fn party_of(seed: Int, cakes: Int, edit player: any Player) -> Party {
  var party = Party(seed)
  for _ in 0..cakes { _ = party.serve(edit player) }
  party
}

test "everyone cuts in turn, and each cake has one crown" {
  var player = Stubborn {}
  party = party_of(each(0..5), 6, edit player)
  expect party.rounds.map(past => past.scene.cutter) == [1, 2, 0, 1, 2, 0]
  expect seats.sum(seat => party.crowns(seat)) == 6
  expect party.guests.rivals[0] != party.guests.rivals[1]
}

test "a seed repeats a party" {
  var player = Stubborn {}
  expect party_of(7, 3, edit player).rounds == party_of(7, 3, edit player).rounds
  expect party_of(7, 3, edit player).rounds != party_of(8, 3, edit player).rounds
}

test "before any cake, everyone ties" { expect Party(1).winners() == [0, 1, 2] }

test "a score is the toppings and crowns of every cake so far" (seed: Int) {
  var player = Stubborn {}
  party = party_of(seed, 9, edit player)
  for seat in seats {
    toppings = party.rounds.sum(past => past.topping_points(seat))
    crowns = party.rounds.count(past => past.slice_of(seat) == past.bean_slice())
    expect (party.crowns(seat), party.score(seat)) == (crowns, toppings + 30 * crowns)
  }
}

test "guests stop trusting a player whose slivers are empty" {
  var player = Stubborn {}
  party = party_of(1, 9, edit player)
  own_cuts = party.rounds.filter(past => past.scene.cutter == guests.player)
  expect own_cuts.all(past => past.bean_slice() != :a)

  first = party.guests.first_trust(1)
  expect own_cuts.map(past => Int(past.scene.trust[1])) == [first, first / 2, first / 4]
}

test "a wide slice with poor toppings and no bean costs the cutter no trust" {
  var player = Stubborn { cut: Cut { a: 1, b: 9, c: 14 } }
  party = party_of(4, 3, edit player)
  own_cut = party.rounds[2]
  expect own_cut.scene.topping_points(guests.player, own_cut.cut, :c) == 3
  expect own_cut.bean_slice() == :a
  for seat in seats {
    expect party.trust(seat, guests.player) == party.guests.first_trust(seat)
  }
}

// "Worth" and "Trust" in NOTES.md, worked out one spot at a time.
fn plain_trust_after(trust: Int, past: Round) -> Int {
  tastes = past.scene.guests.tastes[past.scene.cutter]
  var shares = [0, 0, 0]  // These are in thirds of a point.
  for spot in ring.all_spots {
    shares[Int(past.cut.slice_at(spot))] += 3 * tastes.liking(past.cake.toppings[spot]) + 5
  }

  is_poor = shares.map(share => F64(share) < F64(shares.sum()) / 6.0)
  if is_poor[Int(past.bean_slice())] { return trust + (90 - trust).ceil_div(2) }
  if is_poor.has(true) { trust / 2 } else { trust }
}

test "through a long party, each guest's trust in a cutter follows that cutter's cuts alone" {
  var player = Stubborn {}, falls = [0, 0, 0], rises = [0, 0, 0]
  for seed in 0..8 {
    party = party_of(seed, 30, edit player)
    rivals = party.guests.rivals
    var trust_in = [[80, Int(rivals[0].trust), Int(rivals[1].trust)]; seat_count]
    for past in party.rounds {
      cutter = past.scene.cutter
      expect past.scene.trust.map(trust => Int(trust)) == trust_in[cutter]
      for edit trust in trust_in[cutter] { trust = plain_trust_after(trust, past) }

      if plain_trust_after(50, past) < 50 { falls[cutter] += 1 }
      if plain_trust_after(50, past) > 50 { rises[cutter] += 1 }
    }
  }

  // Trust has gone both ways for every cutter, or these parties would show little.
  expect not falls.has(0) and not rises.has(0)
}

// Plays as a computer guest would, with or without reading the cuts.
data Mimic { reads_cuts: Bool, rng: Rng = random.new(0) }

Mimic is Player {
  fn probe(edit self, _scene: Scene, probes: [Probe]) -> Spot { cake.next_probe(probes, edit @rng) }
  fn notice(edit self, _scene: Scene, _event: Event) {}

  fn cut(edit self, scene: Scene, probes: [Probe]) -> Cut {
    cutting.choose_cut(scene, :anton, probes, edit @rng).1
  }

  fn pick(edit self, scene: Scene, probes: [Probe], cut: Cut, left: [Slice]) -> Slice {
    if @reads_cuts {
      scene.pick(guests.player, probes, cut, left)
    } else {
      scene.unread_pick(guests.player, probes, cut, left)
    }
  }
}

test "a seed bakes the same cakes however they're played" {
  var stubborn = Stubborn {}, mimic = Mimic { reads_cuts: true }
  expect party_of(7, 6, edit stubborn).rounds.map(past => past.cake)
    == party_of(7, 6, edit mimic).rounds.map(past => past.cake)
}

test "each cake of a party is freshly baked, and served as it was baked" (seed: Int) {
  var player = Stubborn {}
  party = party_of(seed, 9, edit player)
  for index, past in party.rounds {
    var rng = random.stream(seed, index + 1)
    expect past.cake == cake.bake(edit rng)
  }
}

// If this fails, the crown's points or the guests' habits have made the game's one idea useless.
test "over many parties, reading the cuts scores more than ignoring them" {
  set_time_limit(120s)
  var reader = Mimic { reads_cuts: true }, ignorer = Mimic { reads_cuts: false }, gain = 0
  for seed in 0..300 {
    gain += party_of(seed, 6, edit reader).score(guests.player)
    gain -= party_of(seed, 6, edit ignorer).score(guests.player)
  }

  expect gain > 0
}
