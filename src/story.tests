import ./fixtures { Stubborn, scene_with, squeezed, trio }

fn has_row(text: Str, row: Str) -> Bool { text.lines().any(line => squeezed(line) == row) }

test "the welcome gives each guest's own tastes" {
  expect welcome(trio).ends_with("""
      points a spot  @ cherry  % almond  * sugar  ~ orange
      You                   0         3        2         1
      Odile                 1         0        3         2
      Marta                 2         1        0         3
    """)
}

expect help.contains("A narrow slice looks poorer than a wide one with the same points")
expect help.contains("type think")
expect help.contains("Type best")

test "the order of choosing starts at the cutter's left" {
  expect fresh_cake(scene_with(0)).contains("is Odile, then Marta, then you.")
  expect fresh_cake(scene_with(1)).contains("is Marta, then you, then Odile.")
  expect fresh_cake(scene_with(2)).contains("is you, then Odile, then Marta.")
}

test "the knife's report names the spot, and what was felt there" {
  expect felt([Probe { spot: 0, felt: :crumbs }])
    .starts_with("Only crumbs at 1, and on either side.\n")
  expect felt([Probe { spot: 17, felt: :bump }])
    .starts_with("A bump! The bean is right beside 18.\n")
  expect felt([Probe { spot: 17, felt: :bump }, Probe { spot: 1, felt: :crumbs }])
    .starts_with("Only crumbs at 2, and on either side. So the bean must be at 17.\n")
}

test "a slice is pointed out if it's poor by the cutter's taste" {
  cherries = Cut { a: 0, b: 3, c: 10 }  // Slice A has 0 points for the player, and 6 for Marta.
  expect draw_cut(scene_with(0), [], cherries).contains("A would be a poor slice for you.")
  expect not draw_cut(scene_with(2), [], cherries).contains("poor slice")
}

// What one served cut did to one guest's trust. `poor` is the slices that the game pointed out.
data Aftermath { poor: List<Slice>, bean_slice: Slice, before: Trust, after: Trust }

// What each of the help's sentences about trust promises. A new one needs an arm of its own.
fn is_true_of(sentence: Str, aftermath: Aftermath) -> Bool {
  Aftermath { poor, bean_slice, before, after } = aftermath
  match sentence {
    "Trust moves only when the game has pointed out a poor slice in the cut that's served" =>
      after == before or not poor.is_empty()
    "The guests then trust that cutter more if the bean was in such a slice, up to 90%" =>
      not poor.has(bean_slice) or before < after <= 90 or before == after == 90
    "Otherwise they feel fooled and trust the cutter less, down to 0%" =>
      poor.is_empty() or poor.has(bean_slice) or after < before or before == after == 0
    "A milder cut can still sway them, and costs no trust" => not poor.is_empty() or after >= before
    else => panic("nothing checks this promise: {sentence}")
  }
}

fn help_on_trust() -> List<Text> {
  sentences = help.split('.').map(sentence => squeezed(sentence))
  sentences.filter(sentence => {
    ["trust", "fool", "remember", "believe"].any(word => sentence.lower_ascii().contains(word))
  })
}

fn pointed_out(shown: Str) -> List<Slice> {
  (before, some(_)) = shown.cut_text(" would be a poor slice") else return []
  letters = before.cut_last('\n').1 else panic("the cake is drawn first")
  Slice.all.filter(slice => letters.contains(slice.letter))
}

test "all that the help says about trust is true of every cut" (scene: Scene, trust: Trust) {
  set_time_limit(120s)
  promises = help_on_trust()
  expect not promises.is_empty()

  appetite = scene.appetite(scene.cutter)
  for cut in ring.all_cuts() {
    poor = pointed_out(draw_cut(scene, [], cut))
    for bean_slice in Slice.all {
      for before in [0, trust, reading.max_trust] {
        after = reading.trust_after(before, appetite, cut, cut.start(bean_slice))
        aftermath = Aftermath { poor, bean_slice, before, after }
        for promise in promises { expect is_true_of(promise, aftermath) }
      }
    }
  }
}

test "the cutter, the crown and the scores are announced as they were played" (seed: Int) {
  var party = Party(seed), stubborn = Stubborn {}, totals = [0, 0, 0]
  (left, right) = (party.guests.rivals[0].title, party.guests.rivals[1].title)
  names: List<Text> = ["You", left, right]
  for cake_number in 1..=6 {
    before = heading(party, 6)
    served = party.serve(edit stubborn)
    expect before.contains("Cake {cake_number} of 6: {names[served.scene.cutter]} cut")

    text = crowning(party, served)
    bean_slice = served.cut.slice_at(served.cake.bean)
    expect text.contains("The bean is at {served.cake.bean + 1}, in slice {bean_slice.letter}.")
    for seat in seats {
      (slice, toppings) = (served.slice_of(seat), served.topping_points(seat))
      totals[seat] += toppings + if slice == bean_slice { 30 } else { 0 }
      crown = if slice == bean_slice { "30" } else { "-" }
      expect has_row(text, "{names[seat]} {slice.letter} {toppings} {crown} {totals[seat]}")
      expect text.contains("{names[seat]} wear") == (slice == bean_slice)
    }
  }
}
