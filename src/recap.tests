import ./cake { Cake }
import ./fixtures { Stubborn, scene_with, sliver, squeezed, toppings, trio }
import ./ring { Cut, Spot }
import ./scene { Scene }

fn players_cut(cut: Cut, bean: Spot) -> Round {
  var stubborn = Stubborn { cut }
  round.play(scene_with(player), Cake(toppings, bean), edit stubborn, 1)
}

// Seeking the best of all cuts is slow, so these tests compare a cut with just itself.
fn recapped(past: Round) -> Text { cake_recap(0, past, [past.cut]) }

// To the player, slice A's toppings come to 6 and 8 points in these cuts, of 26 in all.
const lean = Cut { a: 0, b: 5, c: 13 }
const even = Cut { a: 0, b: 6, c: 13 }

test "a cut is judged by where the bean really was" {
  expect verdict(players_cut(sliver, 0)) == :betrayed
  expect verdict(players_cut(sliver, 5)) == :misled
  expect verdict(players_cut(lean, 0)) == :hinted
  expect verdict(players_cut(even, each(0, 7, 15))) == :silent
}

// What each slice gained in the onlooker's row, as the recap prints it.
fn printed_gains(text: Str) -> List<Int> {
  row = text.lines().first_where(line => line.contains("to an onlooker")) else panic("it's there")
  percents = row.words().filter_map(word => word.trim_suffix("%").to_int())
  [0, 2, 4].map(column => percents[column + 1] - percents[column])
}

// In these cuts slice A is a sliver with no bean, and slice B, with the bean, is lean too.
test "a cut that draws more belief to an empty slice isn't said to show the bean" {
  fooled = recapped(players_cut(Cut { a: 2, b: 3, c: 5 }, 3))
  expect printed_gains(fooled) == [53 - 6, 31 - 11, 17 - 83]
  expect fooled.starts_with("Cake 1: your cut pointed the wrong way.")

  torn = recapped(players_cut(Cut { a: 2, b: 3, c: 4 }, 3))
  expect printed_gains(torn) == [45 - 6, 37 - 6, 18 - 89]
  expect torn.starts_with("Cake 1: your cut pointed two ways.")
}

test "whatever the cut, its verdict agrees with the table below it" {
  var verdicts = Set<Text>()
  for cut in ring.all_cuts() {
    for slice in Slice.all {
      text = recapped(players_cut(cut, cut.start(slice)))
      var gains = printed_gains(text)
      on_bean = gains.remove(Int(slice))
      elsewhere = max(gains[0], gains[1])
      words = text.lines()[0].trim_prefix("Cake 1: your cut ")
      _ = verdicts.add(words)
      match words {
        "gave the bean away." => expect on_bean >= 25 and on_bean > elsewhere
        "hinted at the bean." => expect 10 <= on_bean < 25 and on_bean > elsewhere
        "pointed two ways." => expect 10 <= on_bean <= elsewhere < on_bean + 20
        "pointed the wrong way." => expect elsewhere >= 20 and elsewhere > on_bean + 10
        else => expect words == "gave little away." and on_bean < 10 and elsewhere < 20
      }
    }
  }

  expect verdicts.size == Verdict.all.size
}

test "the recap says what the cutter knew" {
  expect knife_and_plan(players_cut(even, 3)) == "You had found the bean."
  expect knife_and_plan(players_cut(even, 14)) == "You had felt only crumbs, at 1, 4, 7 and 10."
}

test "the recap names both spots if the cutter had only narrowed the bean down" {
  expect knife_and_plan(players_cut(even, 10)) == "You knew that the bean was at 9 or 11."
}

fn felixs_cut(bean: Spot, seed: Int) -> Round {
  var stubborn = Stubborn {}
  scene = Scene { ..scene_with(1), guests: Guests { ..trio, rivals: [:felix, :odile] } }
  round.play(scene, Cake(toppings, bean), edit stubborn, u64(seed))
}

test "the slice that the recap calls a decoy is the one that was meant, and has no bean" {
  var decoys = 0
  for bean in ring.all_spots {
    past = felixs_cut(bean, bean)
    some(:decoy(spot)) = past.plan else continue
    decoys += 1
    for slice in Slice.all {
      is_named = knife_and_plan(past).ends_with(", and cut {slice.letter} as a decoy.")
      expect is_named == (slice == past.cut.slice_at(spot))
      expect not (is_named and slice == past.bean_slice())
    }
  }

  expect decoys > 0
}

test "the recap names the plan that a computer cutter followed" {
  var plans = Set<Text>()
  for past in ring.all_spots.flat_map(
    bean => [0, 1, 2].map(seed => felixs_cut(bean, seed + 3 * bean))
  ) {
    ending = match past.plan {
      some(:honest) => ", and cut honestly."
      some(:poker_face) => ", and cut with a poker face."
      else => " as a decoy."
    }

    expect knife_and_plan(past).starts_with("Felix ") and knife_and_plan(past).ends_with(ending)
    _ = plans.add(ending)
  }

  expect plans.size == 3
}

test "the recap credits a cut only with the picks that it changed" {
  var kinds = Set<Text>()
  for past in [sliver, lean, even].flat_map(
    cut => ring.all_spots.map(bean => players_cut(cut, bean))
  ) {
    for seat in [1, 2] {
      (who, took, probes) = (trio.rivals[seat - 1].title, past.slice_of(seat), past.probes[seat])

      // A guest with no trust at all reads nothing into a cut.
      var stubborn = Stubborn { cut: past.cut }
      replay = round.play(Scene { ..past.scene, trust: [0; 3] }, past.cake, edit stubborn, 1)
      (unmoved, yours) = (replay.slice_of(seat), replay.slice_of(player))
      (kind, sentence) = if seat == 2 and replay.slice_of(1) != past.slice_of(1) {
        supposed = "Marta would have taken {unmoved.letter}, leaving you {yours.letter}."
        ("replayed", "Had nobody read the cut, {supposed}")
      } else if unmoved != took {
        ("swayed", "The cut talked {who} out of {unmoved.letter} and into {took.letter}.")
      } else if cake.possible_spots(probes).size == 1 {
        ("knew", "{who} had found the bean anyway.")
      } else {
        ("unmoved", "{who} would have taken {took.letter} anyway.")
      }

      expect effect_on(past, seat) == sentence
      _ = kinds.add(kind)
    }
  }

  expect kinds.size == 4
}

// The slice that the recap says a guest would have had if the cut hadn't been read, if it says.
fn supposed_slice(past: Round, seat: Seat) -> Slice? {
  text = squeezed(recapped(past))
  who = called(past.scene.guests, seat)
  if text.contains("{who} had found the bean anyway.") { return past.slice_of(seat) }

  phrases: List<Text> = ["talked {who} out of", "{who} would have taken", "leaving {who}"]
  Slice.all.first_where(slice => phrases.any(phrase => text.contains("{phrase} {slice.letter}")))
}

// Goes round the table again with guests who have no trust, and so read nothing into a cut.
fn expect_one_replay(past: Round) {
  unmoved = Scene { ..past.scene, trust: [0; 3] }
  var taken = List<Slice>()
  for turn, seat in past.scene.order() {
    left = scene.slices_left(taken)
    if supposed_slice(past, seat) is some(slice) {
      expect left.has(slice)
      expect slice == unmoved.pick(seat, past.probes[seat], past.cut, left)
      taken.push(slice)
    } else {
      expect seat == player or seat == past.scene.cutter
      if turn == 0 { taken.push(past.slice_of(seat)) }
    }
  }
}

test "whatever the player cuts, all that the recap supposes could have happened together" {
  for cut in ring.all_cuts() {
    for slice in Slice.all { expect_one_replay(players_cut(cut, cut.start(slice))) }
  }
}

test "so it could in any party, whoever cuts and whatever the player picks" (
  seed: Int,
  cut: Cut,
  wanted: Slice,
) {
  var party = Party(seed), stubborn = Stubborn { cut, wanted }
  for _ in 0..6 { expect_one_replay(party.serve(edit stubborn)) }
}

test "of two best cuts the lower is named, and neither beats the other" {
  // With only crumbs felt, these two have exactly the same points to expect.
  for cut in [Cut { a: 1, b: 11, c: 17 }, Cut { a: 9, b: 11, c: 17 }] {
    expect better_cut(players_cut(cut, 14), ring.all_cuts()).ends_with(", and no cut was better.")
  }

  expect better_cut(players_cut(even, 14), ring.all_cuts()).ends_with(" from the best, 2 12 18.")
}

test "what could be expected doesn't depend on where the bean was, or what the guests felt" {
  // The player feels only crumbs at each of these beans.
  said = better_cut(players_cut(sliver, 11), [lean, even])
  var stubborn = Stubborn { cut: sliver }
  past = round.play(scene_with(player), Cake(toppings, each(11..17)), edit stubborn, each(2, 3))
  expect better_cut(past, [lean, even]) == said
}

expect result_line(trio, [1]) == "Odile wins the party!"
expect result_line(trio, [0, 2]) == "You and Marta share the win!"
