import random { Rng }
import ./cake { Probe }
import ./cutting
import ./fixtures { Stubborn }
import ./ring { Cut, Slice, Spot }
import ./round { Event }

fn party_of(seed: Int, cakes: Int, edit player: any Player) -> Party {
  var party = Party(seed)
  for _ in 0..cakes { _ = party.serve(edit player) }
  party
}

test "everyone cuts in turn, and each cake has one crown" {
  var player = Stubborn {}
  party = party_of(each(0..5), 6, edit player)
  expect party.rounds.map(past => past.scene.cutter) == [1, 2, 0, 1, 2, 0]
  expect seats.sum(seat => party.crowns(seat)) == 6
  expect party.guests.rivals[0] != party.guests.rivals[1]
}

test "a seed repeats a party" {
  var player = Stubborn {}
  expect party_of(7, 3, edit player).rounds == party_of(7, 3, edit player).rounds
  expect party_of(7, 3, edit player).rounds != party_of(8, 3, edit player).rounds
}

test "before any cake, everyone ties" { expect Party(1).winners() == [0, 1, 2] }

test "guests stop trusting a player whose slivers are empty" {
  var player = Stubborn {}
  party = party_of(1, 9, edit player)
  own_cuts = party.rounds.filter(past => past.scene.cutter == guests.player)
  expect own_cuts.all(past => past.bean_slice() != :a)

  first = party.guests.first_trust(1)
  expect own_cuts.map(past => Int(past.scene.trust[1])) == [first, first / 2, first / 4]
}

// Plays as a computer guest would, with or without reading the cuts.
data Mimic { reads_cuts: Bool, rng: Rng = random.new(0) }

Mimic is Player {
  fn probe(edit self, _scene: Scene, probes: [Probe]) -> Spot { cake.next_probe(probes, edit @rng) }
  fn notice(edit self, _scene: Scene, _event: Event) {}

  fn cut(edit self, scene: Scene, probes: [Probe]) -> Cut {
    cutting.choose_cut(scene, :anton, probes, edit @rng).1
  }

  fn pick(edit self, scene: Scene, probes: [Probe], cut: Cut, left: [Slice]) -> Slice {
    if @reads_cuts {
      scene.pick(guests.player, probes, cut, left)
    } else {
      scene.naive_pick(guests.player, probes, cut, left)
    }
  }
}

test "a seed bakes the same cakes however they're played" {
  var stubborn = Stubborn {}, mimic = Mimic { reads_cuts: true }
  expect party_of(7, 6, edit stubborn).rounds.map(past => past.cake)
    == party_of(7, 6, edit mimic).rounds.map(past => past.cake)
}

// If this fails, the crown's points or the guests' habits have made the game's one idea useless.
test "over many parties, reading the cuts scores more than ignoring them" {
  set_time_limit(120s)
  var reader = Mimic { reads_cuts: true }, ignorer = Mimic { reads_cuts: false }, gain = 0
  for seed in 0..300 {
    gain += party_of(seed, 6, edit reader).score(guests.player)
    gain -= party_of(seed, 6, edit ignorer).score(guests.player)
  }

  expect gain > 0
}
