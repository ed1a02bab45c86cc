// These tests run the real main on a simulated machine.
import random
import server/scenarios { CommandResult, becomes_true, run_command, start_command }
import ./fixtures { squeezed }

pub fn with_game(scene: fn()) { scenarios.run(main, autostart: false, scene) }

// All that the game prints for these answers. With seed 4 the guests are Felix and Anton, and the
// beans are at 2, 6 and 2.
pub fn transcript(input: Str, seed: Int = 4, cakes: Int = 3) -> Text {
  result = run_command("--cakes {cakes} --seed={seed}", input: input)
  expect (result.exit_code, result.stderr) == (0, "")
  result.stdout
}

// What's printed from the third cake on, when the player gives these answers in it. That's the
// first that they cut.
pub fn from_third_cake(seed: Int, input: Str, cakes: Int = 3) -> Text {
  text_after("=== Cake 3 of", transcript(others_cakes + input, seed, cakes))
}

pub fn text_after(marker: Str, text: Str) -> Text {
  text.cut_text(marker).1 else panic("the game didn't print {marker}")
}

// The text's recap from the third cake on, squeezed.
pub fn recap_of(text: Str) -> Text { squeezed(text_after("Cake 3:", text)) }

// The two lines after the first table of scores in the text.
pub fn after_scores(text: Str) -> List<Text> {
  text_after("score so far\n", text).lines()[3..5].map(line => "{line}")
}

// Each forecast in the text, up to the question that follows it, squeezed.
pub fn forecasts(text: Str) -> List<Text> {
  text.split_text("chance of getting")
    .list()[1..]
    .map(rest => squeezed(rest.cut_text(next_cut_question).0))
}

// Answers for seed 4.
pub const first_cake = "2\nc\n"
pub const second_cake = "5\n7\na\n"
const third_cake = "2\n1 2 9\nserve\n"
pub const four_probes = "1\n4\n7\n10\n"  // These leave the third cake's bean at 2 or 18.

// Answers for any seed. Where the game takes fewer, the spare ones are refused.
pub const others_cakes = "3\n8\na\nb\n3\n8\na\nb\n"  // These get through two cakes that others cut.
pub const any_probes = "3\n8\n12\n16\n"
const any_answer = "{any_probes}2 5 11\nserve\na\nb\n"  // Sooner or later one of these will do.

// With seed 4, the player's first cut leaves the guests feeling fooled, and their second is plain.
pub const fooling_then_plain = "2\n1 8 17\nserve\n{others_cakes}1\n1 7 13\nserve\n"

pub const first_cut_question = "> Where does each slice start? Type three spots, such as 1 7 13.\n"
pub const next_cut_question = "> Type serve, think or best, or try three other spots.\n"
pub const cut_refusal = "A cut is three different numbers from 1 to 18.\n"
const think_hint = "You can think over a cut of your own, once you've tried one.\n"

test "the player probes, picks and is crowned" with scenarios {
  with_game(() => {
    text = transcript(first_cake)
    expect text.contains("Clink! The bean is at 2.")
    expect text.contains("""
      Anton takes A.
      > Which slice do you take: B or C?
      You take C.
      Felix takes what's left, B.

      Everyone bites. The bean is at 2, in slice C.
      \\^^^/  You wear the crown!

               slice  toppings  crown  score so far
        You    C             9     30            39
        Felix  B            11      -            11
        Anton  A             1      -             1
      """)
  })
}

test "two bumps give the bean away to the player" with scenarios {
  with_game(() => {
    expect transcript(first_cake + second_cake)
      .contains("A bump! The bean is right beside 7. So the bean must be at 6.")
  })
}

test "a wrong answer is explained, and costs nothing" with scenarios {
  with_game(() => {
    text = transcript("\n19\nHELP\n9\n9\n2\nd\na\nc\n")
    expect text.count("Type one number from 1 to 18.") == 2
    expect text.count(story.help) == 2
    expect text.contains("You've tried there.\n> Probe 2 of 2: which spot?\nClink!")
    expect text.contains("Type a slice's letter.")
    expect text.contains("Slice A is already taken.")
    expect text.contains("You wear the crown!")
  })
}

test "quit and the end of the input both end the party" with scenarios {
  with_game(() => {
    expect transcript("quit\n" + first_cake) == transcript("")
    expect transcript("").contains("You fetch your coat")
    expect not transcript(first_cake + second_cake + third_cake).contains("You fetch your coat")
  })
}

const q_hint = "Type quit to go home.\n"
const best_hint = "You can go back to a cut of your own, once you've tried one.\n"

// Types these lines before each of the answers. Each has to get the hint and the same question
// again, and change nothing else that's printed.
fn expect_asks_again(lines: [Str], hint: Str, answers: Str, seed: Int) {
  input = answers.lines().map(answer => "{lines.join("\n")}\n{answer}\n").join("")
  expected = transcript(answers, seed).lines().map(line => {
    if line.starts_with("> ") {
      "{line}\n{hint}".repeat(lines.size) + "{line}\n"
    } else {
      "{line}\n"
    }
  })

  text = transcript(input, seed)
  expect text == expected.join("")
  expect text.count(hint) == lines.size * answers.lines().size
}

test "until a cut is tried, q, think and best say how they're used, and ask again" with scenarios {
  (spellings, hint) =
    each((["q", " Q "], q_hint), (["think", "t"], think_hint), (["best", "BEST"], best_hint))
  with_game(() => {
    answers = "{others_cakes}7\nquit\n"
    for question in ["> Probe 1 of 2", "> Which slice", "> Probe 1 of 4", first_cut_question] {
      expect transcript(answers, seed: 21).contains(question)
    }

    expect transcript(answers, seed: 21).count("trusts your cuts") == 1
    for typed in [spellings[..1], spellings[..]] {
      expect_asks_again(typed, hint, answers, seed: 21)
    }
  })
}

test "q still asks again once a cut is tried, and that cut can be served" with scenarios {
  with_game(() => expect_asks_again(["q"], q_hint, first_cake + second_cake + third_cake, seed: 4))
}

test "the party ends with what each cut gave away, and the scores" with scenarios {
  with_game(() => {
    text = transcript(first_cake + second_cake + third_cake)
    expect text.contains(
      "Cake 1: Felix's cut pointed the wrong way.\n  Felix had found the bean, and cut A as a decoy."
    )
    expect text.contains(
      "Cake 2: Anton's cut hinted at the bean.\n  Anton had found the bean, and cut honestly."
    )
    expect text.ends_with("""
      Cake 3: your cut pointed the wrong way.
        You had found the bean. The cut talked Felix out of B and into A. Had nobody
        read the cut, Anton would have taken C, leaving you A. You could expect 24.5
        points from this cut, and 25.1 from the best, 3 5 14. The crown went to you.

        chance of the bean         A (1)   B (2-8) bean       C (9-18)
        to an onlooker        6% ->  71%    39% ->  12%    56% ->  17%
        to Felix              8% ->  76%    58% ->  15%    33% ->   9%
        to Anton              0% ->   0%    50% ->  50%    50% ->  50%

      === Scores after 3 cakes ===
               crowns  toppings  score
        You         3        26    116
        Anton       0        30     30
        Felix       0        23     23

      You win the party!
      For the same guests and cakes again, play with --seed 4.

      """)
  })
}

test "leaving early shows the cakes that were finished, and no winner" with scenarios {
  with_game(() => {
    text = transcript(first_cake + "5\nquit\n")
    expect text.contains("=== Scores after 1 cake ===")
    expect not text.contains("Cake 2:") and not text.contains("the party!")
    expect not transcript("quit\n").contains("Scores")
  })
}

test "each question is shown before the game waits for its answer" with scenarios {
  with_game(() => {
    game = start_command("--seed 4 --cakes 3")
    expect becomes_true(1s, () => game.stdout().ends_with("> Probe 1 of 2: which spot?\n"))
    game.type_text("2\n")
    expect becomes_true(1s, () => game.stdout().ends_with("> Which slice do you take: B or C?\n"))
    game.type_text("quit\n")
    expect game.wait_for_exit(1s) == 0
  })
}

test "everyone has to cut equally often" with scenarios {
  with_game(() => {
    expect run_command("--cakes {each(-3, 0, 4)}") == CommandResult {
      exit_code: 2,
      stderr: "bean: --cakes: must be 3, 6, 9 or so on, so that all cut equally often (see --help)\n",
    }
  })
}

test "any party can be played to its end, on 80 columns" (seed: Int, noise: Text) with scenarios {
  with_game(() => {
    text = transcript("x{noise.replace("\n", "\nx")}\n" + any_answer.repeat(9), seed)
    expect text.count("Everyone bites.") == 3
    expect text.count("to an onlooker") == 3
    expect text.lines().all(line => line.size < 80)
  })
}

test "a player who knows the seed finds every bean, and it's still there at the crowning" (
  seed: Int,
) with scenarios {
  var input = "", expected = List<Text>()
  for stream in 1..=3 {
    var rng = random.stream(seed, stream)
    spot = cake.bake(edit rng).bean + 1

    // If slice A is gone, B is taken. Otherwise the spare answer is refused at the next question.
    input.add(if stream < 3 { "{spot}\na\nb\n" } else { "{spot}\n1 7 13\nserve\n" })
    expected.push("Clink! The bean is at {spot}.")
    expected.push("Everyone bites. The bean is at {spot},")
  }

  with_game(() => {
    lines = transcript(input, seed).lines().map(line => "{line}")
    told = lines.filter(line => line.contains("The bean is at"))
    expect told.size == expected.size
    for index, line in told { expect line.starts_with(expected[index]) }
  })
}

test "the recap doesn't give Anton the slice that Felix would have had" with scenarios {
  with_game(() => {
    text = from_third_cake(4, "{any_probes}1 5 9\nserve\n")
    expect text.contains("Felix takes A.\nAnton takes C.\nYou take what's left, B.\n")
    expect recap_of(text).contains(
      "The cut talked Felix out of C and into A. "
        + "Had nobody read the cut, Anton would have taken A, leaving you B. "
        + "You could expect 10.1 points from this cut, and 21.6 from the best, 1 2 9. "
        + "The crown went to Felix."
    )

    expect text.contains("Without the bean, A would be a poor slice for you.")
    expect recap_of(text).contains("to an onlooker 22% -> 54% 22% -> 22% 56% -> 24%")
  })
}

test "if the first chooser wasn't talked round, the second is judged as they chose" with scenarios {
  with_game(() => {
    text = from_third_cake(4, "{any_probes}1 8 17\nserve\n")
    expect text.contains("Felix takes A.\nAnton takes C.\n")
    expect recap_of(text)
      .contains("Felix would have taken A anyway. The cut talked Anton out of B and into C.")
  })
}

test "the replay covers a second chooser who had found the bean" with scenarios {
  with_game(() => {
    text = from_third_cake(2, "{any_probes}1 7 10\nserve\n")
    expect text.contains("Odile takes B.\nAnton takes C.\n")
    expect recap_of(text).contains(
      "The cut talked Odile out of C and into B. "
        + "Had nobody read the cut, Anton would have taken B, leaving you A."
    )

    expect recap_of(text).contains("to an onlooker 33% -> 14% 17% -> 66% 50% -> 20%")
  })
}

test "think prints a forecast for the cut that was tried, and asks again" with scenarios {
  with_game(() => {
    text = from_third_cake(4, "{four_probes}1 5 9\nthink\nserve\n")
    forecast = """
        chance of getting    A    B    C
        Felix              73%   0%  27%
        Anton              23%   4%  73%
        You                 4%  96%   0%
      You can expect 9.7 points. Your chance of the crown is <1%.
      The chance that they'll feel fooled is 50%.
      """

    expect text.contains(
      "{next_cut_question}\n{forecast}\n\n{next_cut_question}Felix takes A.\nAnton takes C.\n"
    )
  })
}

test "each cut gets its own forecast, and only a suspicious one can fool anyone" with scenarios {
  with_game(() => {
    text = from_third_cake(4, "{four_probes}1 7 13\n T \n14 3 5\nthink\nserve\n")
    expect forecasts(text) == [
      "A B C Felix 67% 0% 33% Anton 20% 25% 55% You 13% 75% 12% "
        + "You can expect 14.3 points. Your chance of the crown is 4%.",
      "A B C Felix 55% 1% 44% Anton 24% 56% 20% You 21% 43% 36% "
        + "You can expect 22.8 points. Your chance of the crown is 36%. "
        + "The chance that they'll feel fooled is 100%.",
    ]

    expect text.contains("Felix now trusts your cuts 37%, and Anton 40%.")
  })
}

test "a forecast tells the unlikely from the impossible" with scenarios {
  with_game(() => {
    expect forecasts(from_third_cake(4, "2\n1 5 9\nthink\n")) == [
      "A B C Felix 96% 0% 4% Anton 4% <1% 96% You <1% >99% 0% "
        + "You can expect 10.0 points. Your chance of the crown is <1%. "
        + "The chance that they'll feel fooled is 0%.",
    ]
  })
}

test "a player who has felt only crumbs gets a forecast too" with scenarios {
  with_game(() => {
    expect forecasts(from_third_cake(4, "5\n8\n13\n18\n1 5 9\nthink\n")) == [
      "A B C Felix 59% 0% 41% Anton 35% 6% 59% You 6% 94% <1% "
        + "You can expect 9.7 points. Your chance of the crown is <1%. "
        + "The chance that they'll feel fooled is 67%.",
    ]
  })
}

test "a forecast can be certain" with scenarios {
  with_game(() => {
    expect forecasts(from_third_cake(2, "7\n1 7 10\nthink\n")) == [
      "A B C Odile 0% 85% 15% Anton 0% 15% 85% You 100% 0% 0% "
        + "You can expect 12.0 points. Your chance of the crown is 0%. "
        + "The chance that they'll feel fooled is 0%.",
    ]
  })
}

// Unrounded, B and C would be worth the same to Anton, and he'd take the earlier.
test "rounded belief can settle a tie, and the forecast follows it" with scenarios {
  with_game(() => {
    text = from_third_cake(19, "3\n8\n8 11 17\nthink\nserve\n")
    [forecast] = forecasts(text) else panic("there was one")
    expect forecast.contains("Anton 90% 0% 10%")
    expect forecast.contains("You can expect 8.0 points.")
    expect text.contains("Anton takes C.\nMarta takes A.\n")
  })
}

test "a cut that's refused leaves the last one to think over" with scenarios {
  with_game(() => {
    text = from_third_cake(21, "7\n1 6 11\n1 6 6\nthink\nthink\nserve\n")
    forecast = "A B C Odile 14% 28% 58% Anton 10% 61% 29% You 76% 11% 13% "
      + "You can expect 13.7 points. Your chance of the crown is 11%."
    expect forecasts(text) == [forecast, forecast]
    expect text.count(cut_refusal) == 1
    expect text.contains("Odile takes C.\nAnton takes B.\n")
  })
}

test "thinking before every answer changes nothing else in any party" (seed: Int) with scenarios {
  with_game(() => {
    input = any_answer.repeat(18)
    text = transcript(input.replace("\n", "\nthink\n"), seed, cakes: 6)
    expect forecasts(text).size == 2
    expect text.lines().all(line => line.size < 80)

    // Leaves out each question that was answered with think, along with the reply.
    replies = text.split_text("\n> ").filter(reply => {
      not reply.ends_with(think_hint.trim_end()) and not reply.contains("chance of getting")
    })

    expect replies.join("\n> ") == transcript(input, seed, cakes: 6)
  })
}

test "the recap compares the player's cut with the best" with scenarios {
  with_game(() => {
    expect recap_of(from_third_cake(4, "{four_probes}1 5 9\nthink\nserve\n")).contains(
      "You could expect 9.7 points from this cut, and 22.8 from the best, 3 5 14. "
        + "The crown went to Felix."
    )

    expect recap_of(from_third_cake(4, "5\n8\n13\n18\n1 5 9\nthink\nserve\n"))
      .contains("You could expect 9.7 points from this cut, and 17.2 from the best, 10 16 18.")
  })
}

test "the recap says so if no cut was better" with scenarios {
  with_game(() => {
    expect recap_of(from_third_cake(4, "{four_probes}1 7 13\n T \n14 3 5\nthink\nserve\n"))
      .contains("You could expect 22.8 points from this cut, and no cut was better. The crown")
  })
}

test "the recap goes by the trust that the player had then, even if they never thought"
    with scenarios {
  with_game(() => {
    text = recap_of(from_third_cake(4, fooling_then_plain, cakes: 6))
    (third, some(later)) = text.cut_text("Cake 4:") else panic("it was played")
    expect third.contains(
      "You could expect 21.1 points from this cut, and 25.1 from the best, 3 5 14."
    )
    expect later.contains(
      "You could expect 13.3 points from this cut, and 23.5 from the best, 5 11 18."
    )
    expect text.count("You could expect") == 2
  })
}
