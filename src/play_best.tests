// Going back to the best cut so far.
import server/scenarios
import ./board
import ./fixtures { Stubborn, squeezed }
import ./forecast { Forecast }
import ./guests
import ./main {
  any_probes, cut_refusal, first_cut_question, forecasts, four_probes, from_third_cake,
  next_cut_question, others_cakes, recap_of, text_after, with_game,
}
import ./party { Party }
import ./ring { Cut }
import ./round

fn thinking_over(cuts: [Str]) -> Text { cuts.map(cut => "{cut}\nthink\n").join("") }

fn best_lines(text: Str) -> List<Text> {
  text.lines().filter(line => line.starts_with("Your best so far")).map(line => "{line}")
}

const three_tries = four_probes + thinking_over(["1 5 9", "14 3 5", "1 7 13"])
const best_of_three = "Your best so far is 3 5 14, with 22.8 points to expect."

type Step = try_cut(Cut) | refused | think | best

// The player's own cake, as it is after `others_cakes` and `any_probes`.
fn own_cake(seed: Int) -> round.Round {
  var party = Party(seed), stubborn = Stubborn { spots: [2, 7, 11, 15] }
  for _ in 0..2 { _ = party.serve(edit stubborn) }
  party.serve(edit stubborn)
}

// The sort is stable, so of equal cuts this is the one that was tried first.
fn plain_best(own: round.Round, tried: [Cut]) -> Cut {
  tried.sorted_by(cut => {
    points = Forecast(own.scene, own.probes[guests.player], cut).points()
    -F64(points.part) / F64(points.whole)
  })[0]
}

test "best names the best cut so far, and shows it as if it had been typed" with scenarios {
  with_game(() => {
    text = from_third_cake(4, "{three_tries}best\nserve\n")
    [_, _, typed, _, _, _, gone_back, served] =
      text.split_text(next_cut_question).list() else panic("there were eight answers")
    expect gone_back == "{best_of_three}\n{typed}"
    expect typed.ends_with(
      "Without the bean, A would be a poor slice for you. The others will notice.\n"
    )

    words = squeezed(served)
    expect words.starts_with("Felix takes A. Anton takes C. You take what's left, B.")
    expect words.contains("score so far You B 22 - ")
    expect words.contains("You could expect 22.8 points from this cut, and no cut was better.")
  })
}

test "after best, think forecasts that cut, and another can still be served" with scenarios {
  with_game(() => {
    text = from_third_cake(4, "{three_tries}best\nthink\n1 5 9\nserve\n")
    [_, second, _, again] = forecasts(text) else panic("there were four")
    expect again == second and again.contains("You 21% 43% 36% You can expect 22.8 points.")
    expect recap_of(text)
      .contains("You could expect 9.7 points from this cut, and 22.8 from the best, 3 5 14.")
  })
}

test "of equal cuts, best goes back to the one that was tried first" with scenarios {
  with_game(() => {
    (first, second) = each(("8 9 18", "3 12 13"), ("3 12 13", "8 9 18"))
    tries = thinking_over([first, second])

    // Trying the first one again doesn't lose it its place.
    text = from_third_cake(4, "{four_probes}{tries}best\n{second}\n{first}\nbest\n")
    line = "Your best so far is {first}, with 18.8 points to expect."
    expect best_lines(text) == [line, line]
  })
}

test "best compares points before they're rounded" with scenarios {
  with_game(() => {
    tries = thinking_over(["8 17 18", "3 5 15", "1 7 13"])
    text = from_third_cake(4, "{four_probes}{tries}best\n")
    expect text.count("You can expect 20.7 points.") == 2
    expect best_lines(text) == ["Your best so far is 3 5 15, with 20.7 points to expect."]
  })
}

test "best can be in either case and shows the same cut again, but b isn't short for it"
    with scenarios {
  with_game(() => {
    text = from_third_cake(21, "7\n1 6 11\nthink\n1 6 6\n BEST \nbest\nb\nserve\n")
    replies = text.split_text(next_cut_question).list()
    shown = text_after(first_cut_question, replies[0])
    gone_back = "Your best so far is 1 6 11, with 13.7 points to expect.\n{shown}"
    expect replies[2..6] == [cut_refusal, gone_back, gone_back, cut_refusal]
    expect replies[6].starts_with("Odile takes C.\nAnton takes B.\n")
  })
}

test "each cake has its own best cut" with scenarios {
  with_game(() => {
    third = "2\n{thinking_over(["3 5 14", "1 8 17"])}serve\n"
    sixth = "1\n{thinking_over(["1 5 9", "1 7 13"])}best\n"
    text = from_third_cake(4, "{third}{others_cakes}{sixth}", cakes: 6)
    expect forecasts(text).map(made => "{made.cut_text("expect ").1?.first_bytes(4) else ""}")
      == ["25.1", "21.1", "17.1", "13.3"]
    expect best_lines(text) == ["Your best so far is 1 5 9, with 17.1 points to expect."]
  })
}

test "best counts a cut that was tried without think" with scenarios {
  with_game(() => {
    tries = each("14 3 5\n1 5 9\n", "14 3 5\n1 5 9\nthink\n", "1 5 9\nthink\n14 3 5\n1 7 13\n")
    text = from_third_cake(4, "{four_probes}{tries}best\nserve\n")
    expect best_lines(text) == [best_of_three]
    expect recap_of(text) == recap_of(from_third_cake(4, "{three_tries}best\nserve\n"))
  })
}

test "best does what typing the best cut's spots would, with or without thinking" (
  seed: Int,
  first: Cut,
  steps: List<Step>,
) with scenarios {
  set_time_limit(120s)
  own = own_cake(seed)
  var tried: List<Cut> = [first]
  var input = "{board.starts(first)}\n"
  var by_hand = "{board.starts(first)}\n"
  for step in steps + [:best] {
    match step {
      :try_cut(cut) => {
        tried.push(cut)
        input.add("{board.starts(cut)}\n")
        by_hand.add("{board.starts(cut)}\n")
      }
      :refused => {
        input.add("1 6 6\n")
        by_hand.add("1 6 6\n")
      }
      :think => input.add("think\n")
      :best => {
        input.add("best\n")
        by_hand.add("{board.starts(plain_best(own, tried))}\n")
      }
    }
  }

  with_game(() => {
    text = from_third_cake(seed, "{any_probes}{input}serve\n")
    expect text.contains("Scores after 3 cakes")
    expect best_lines(text).size == input.count("best")

    replies = text.split_text(next_cut_question)
      .filter(reply => not reply.contains("chance of getting"))
      .map(reply => if reply.starts_with("Your best") { reply.cut('\n').1 else "" } else { reply })
    expect replies.join(next_cut_question) == from_third_cake(seed, "{any_probes}{by_hand}serve\n")
  })
}
