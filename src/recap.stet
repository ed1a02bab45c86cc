// The end of the party: what each cut gave away, and the scores.
import unicode/wrapping
import ./belief { Belief }
import ./board { name, number }
import ./cake
import ./forecast { Forecast }
import ./guests { Guests, Seat, player, seats }
import ./party { Party }
import ./reading { Trust }
import ./ring { Cut, Slice }
import ./round { Round }
import ./story { called }
import ./thinking

// A cut is judged by what it would tell an onlooker, who has no probes and holds no grudge.
const onlooker_trust: Trust = 80

table Verdict | words: Str {
  betrayed    | "gave the bean away"
  hinted      | "hinted at the bean"
  silent      | "gave little away"
  split       | "pointed two ways"
  misled      | "pointed the wrong way"
}

fn onlooker(past: Round) -> Belief {
  reading.read_cut(past.scene.appetite(past.scene.cutter), past.cut, onlooker_trust)
}

// Goes by how many percentage points the cut added to each slice's chance.
fn verdict(past: Round) -> Verdict {
  // A cut is only said to show the bean if it drew more belief there than to any other slice.
  claim if result is :betrayed | :hinted {
    every slice: Slice {
      slice == past.bean_slice() or gain(past, slice) < gain(past, past.bean_slice())
    }
  }

  // And it's only said to point the wrong way if an empty slice drew more.
  claim if result == :misled {
    any slice: Slice { gain(past, slice) > gain(past, past.bean_slice()) }
  }

  on_bean = gain(past, past.bean_slice())
  empty = Slice.all.filter(slice => slice != past.bean_slice())
  elsewhere = max(gain(past, empty[0]), gain(past, empty[1]))

  if on_bean < 10 {
    return if elsewhere >= 20 { :misled } else { :silent }
  }

  if elsewhere >= on_bean + 20 { return :misled }
  if elsewhere >= on_bean { return :split }
  if on_bean >= 25 { :betrayed } else { :hinted }
}

fn gain(past: Round, slice: Slice) -> Int {
  onlooker(past).percent(past.cut, slice) - Belief.blank().percent(past.cut, slice)
}

fn knife_and_plan(past: Round) -> Text {
  probes = past.probes[past.scene.cutter]
  tried = probes.map(probe => number(probe.spot)).sorted().map(spot => "{spot}")
  knew = match cake.possible_spots(probes) {
    [_] => "had found the bean"
    [one, other] => "knew that the bean was at {number(one)} or {number(other)}"
    else => "had felt only crumbs, at {board.listed(tried, "and")}"
  }

  did = match past.plan {
    none => ""
    some(:honest) => ", and cut honestly"
    some(:poker_face) => ", and cut with a poker face"
    some(:decoy(spot)) => ", and cut {past.cut.slice_at(spot).letter} as a decoy"
  }

  "{name(past.scene.guests, past.scene.cutter)} {knew}{did}."
}

fn computer_choosers(past: Round) -> List<Seat> {
  past.scene.order().filter(seat => seat != player and seat != past.scene.cutter)
}

fn effect_on(past: Round, seat: Seat) -> Text {
  (who, took) = (name(past.scene.guests, seat), past.slice_of(seat))
  unread = past.unread_slices()
  otherwise = unread[seat]

  // If the first chooser was talked round, the second would have had other slices to choose from.
  first = past.scene.order()[0]
  if seat != first and unread[first] != past.slice_of(first) {
    leaving = "leaving you {unread[player].letter}"
    return "Had nobody read the cut, {who} would have taken {otherwise.letter}, {leaving}."
  }

  if otherwise != took {
    return "The cut talked {who} out of {otherwise.letter} and into {took.letter}."
  }

  if cake.located(past.probes[seat]) is not none { return "{who} had found the bean anyway." }
  "{who} would have taken {took.letter} anyway."
}

// Compares the player's cut with the best of `cuts`, by what they knew then.
fn better_cut(past: Round, cuts: [Cut]) -> Text {
  own = Forecast(past.scene, past.probes[player], past.cut)
  best = forecast.best(past.scene, past.probes[player], cuts)
  opening = "You could expect {thinking.points(own.points())} points from this cut"
  if not best.beats(own) { return "{opening}, and no cut was better." }

  "{opening}, and {thinking.points(best.points())} from the best, {board.starts(best.cut)}."
}

// That sentence is the same wherever the bean was, and whatever the guests felt or picked.
pub proof fn hindsight_is_ignored(one: Round, other: Round, cuts: [Cut]) {
  require one.scene.cutter == player and not cuts.is_empty()
  require one.scene == other.scene
    and one.probes[player] == other.probes[player]
    and one.cut == other.cut
  claim better_cut(one, cuts) == better_cut(other, cuts)
}

fn chances(past: Round) -> Text {
  var rows: List<List<Text>> = [["chance of the bean"]]
  for slice in Slice.all {
    bean = if slice == past.bean_slice() { " bean" } else { "" }
    rows[0].push("{slice.letter} ({board.span(past.cut, slice)}){bean}")
  }

  rows.push(shift_row(past, "an onlooker", Belief.blank(), onlooker(past)))
  for seat in computer_choosers(past) {
    probes = past.probes[seat]
    after = past.scene.belief(seat, probes, past.cut)
    rows.push(shift_row(past, name(past.scene.guests, seat), Belief.blank().given(probes), after))
  }

  board.indented_table(rows, [:left, :right, :right, :right])
}

fn shift_row(past: Round, reader: Str, before: Belief, after: Belief) -> List<Text> {
  var cells: List<Text> = ["to {reader}"]
  for slice in Slice.all {
    (from, to) = (before.percent(past.cut, slice), after.percent(past.cut, slice))
    cells.push("  {from}% ->{"{to}".pad_start(4)}%")
  }

  cells
}

fn paragraph(sentences: [Text]) -> Text {
  lines = wrapping.at_spaces(sentences.join(" "), 76.0, line => F64(line.size))
  lines.map(line => "  {line}").join("\n")
}

// The game always passes every cut as `cuts`. It's a parameter only for the tests, which recap
// thousands of cakes, and would be far too slow if each sought the best of all.
fn cake_recap(index: Int, past: Round, cuts: [Cut]) -> Text {
  cutter = past.scene.cutter
  whose = if cutter == player { "your" } else { "{name(past.scene.guests, cutter)}'s" }
  heading = "Cake {index + 1}: {whose} cut {verdict(past).words}."

  var sentences: List<Text> = [knife_and_plan(past)]
  for seat in computer_choosers(past) { sentences.push(effect_on(past, seat)) }
  if cutter == player { sentences.push(better_cut(past, cuts)) }
  sentences.push("The crown went to {called(past.scene.guests, past.crowned())}.")
  "{heading}\n{paragraph(sentences)}\n\n{chances(past)}\n"
}

fn scores(party: Party) -> Text {
  var rows: List<List<Text>> = [["", "crowns", "toppings", "score"]]
  for seat in seats.sorted_by(seat => -party.score(seat)) {
    toppings = party.rounds.sum(past => past.topping_points(seat))
    rows.push([
      name(party.guests, seat),
      "{party.crowns(seat)}",
      "{toppings}",
      "{party.score(seat)}",
    ])
  }

  board.indented_table(rows, [:left, :right, :right, :right])
}

fn result_line(guests: Guests, winners: [Seat]) -> Text {
  if winners is [winner] { return "{story.does(guests, winner, "win")} the party!" }

  "{board.listed(winners.map(seat => name(guests, seat)), "and")} share the win!"
}

// A party that was left early has scores, but no winner.
pub fn recap(party: Party, cakes: Int) -> Text {
  var text = "\n=== What each cut gave away ===\n"
  text.add("The tables give each slice's chance before the cut was read, and after.\n\n")
  for index, past in party.rounds { text.add("{cake_recap(index, past, ring.all_cuts())}\n") }

  text.add(
    "=== Scores after {party.rounds.size.with_noun("cake", "cakes")} ===\n{scores(party)}\n\n"
  )
  if party.rounds.size == cakes { text.add("{result_line(party.guests, party.winners())}\n") }
  "{text}For the same guests and cakes again, play with --seed {party.seed}."
}
