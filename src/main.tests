// These tests run the real main on a simulated machine.
import random
import server/scenarios { CommandResult, becomes_true, run_command, start_command }
import ./fixtures { squeezed }

pub fn with_game(scene: fn()) { scenarios.run(main, autostart: false, scene) }

// All that the game prints for these answers. With seed 4 the guests are Felix and Anton, and the
// beans are at 2, 6 and 2.
pub fn transcript(input: Str, seed: Int = 4, cakes: Int = 3) -> Text {
  result = run_command("--cakes {cakes} --seed={seed}", input: input)
  expect (result.exit_code, result.stderr) == (0, "")
  result.stdout
}

// What's printed from the third cake on, when the player gives these answers in it. That's the
// first that they cut.
pub fn from_third_cake(seed: Int, input: Str, cakes: Int = 3) -> Text {
  text_after("=== Cake 3 of", transcript(others_cakes + input, seed, cakes))
}

pub fn text_after(marker: Str, text: Str) -> Text {
  text.cut_text(marker).1 else panic("the game didn't print {marker}")
}

// The text's recap from the third cake on, squeezed.
pub fn recap_of(text: Str) -> Text { squeezed(text_after("Cake 3:", text)) }

// The two lines after the first table of scores in the text.
pub fn after_scores(text: Str) -> List<Text> {
  text_after("score so far\n", text).lines()[3..5].map(line => "{line}")
}

// Each forecast in the text, up to the question that follows it, squeezed.
pub fn forecasts(text: Str) -> List<Text> {
  text.split_text("chance of getting")
    .list()[1..]
    .map(rest => squeezed(rest.cut_text(next_cut_question).0))
}

// Answers for seed 4.
pub const first_cake = "2\nc\n"
pub const second_cake = "5\n7\na\n"
pub const third_cake = "2\n1 2 9\nserve\n"
pub const four_probes = "1\n4\n7\n10\n"  // These leave the third cake's bean at 2 or 18.

// Answers for any seed. Where the game takes fewer, the spare ones are refused.
pub const others_cakes = "3\n8\na\nb\n3\n8\na\nb\n"  // These get through two cakes that others cut.
pub const any_probes = "3\n8\n12\n16\n"
pub const any_answer = "{any_probes}2 5 11\nserve\na\nb\n"  // Sooner or later one of these will do.

// With seed 4, the player's first cut leaves the guests feeling fooled, and their second is plain.
pub const fooling_then_plain = "2\n1 8 17\nserve\n{others_cakes}1\n1 7 13\nserve\n"

pub const first_cut_question = "> Where does each slice start? Type three spots, such as 1 7 13.\n"
pub const next_cut_question = "> Type serve, think or best, or try three other spots.\n"
pub const cut_refusal = "A cut is three different numbers from 1 to 18.\n"
pub const think_hint = "You can think over a cut of your own, once you've tried one.\n"

test "the player probes, picks and is crowned" with scenarios {
  with_game(() => {
    text = transcript(first_cake)
    expect text.contains("Clink! The bean is at 2.")
    expect text.contains("""
      Anton takes A.
      > Which slice do you take: B or C?
      You take C.
      Felix takes what's left, B.

      Everyone bites. The bean is at 2, in slice C.
      \\^^^/  You wear the crown!

               slice  toppings  crown  score so far
        You    C             9     30            39
        Felix  B            11      -            11
        Anton  A             1      -             1
      """)
  })
}

test "two bumps give the bean away to the player" with scenarios {
  with_game(() => {
    expect transcript(first_cake + second_cake)
      .contains("A bump! The bean is right beside 7. So the bean must be at 6.")
  })
}

test "a wrong answer is explained, and costs nothing" with scenarios {
  with_game(() => {
    text = transcript("\n19\nHELP\n9\n9\n2\nd\na\nc\n")
    expect text.count("Type one number from 1 to 18.") == 2
    expect text.count(story.help) == 2
    expect text.contains("You've tried there.\n> Probe 2 of 2: which spot?\nClink!")
    expect text.contains("Type a slice's letter.")
    expect text.contains("Slice A is already taken.")
    expect text.contains("You wear the crown!")
  })
}

test "quit and the end of the input both end the party" with scenarios {
  with_game(() => {
    expect transcript("quit\n" + first_cake) == transcript("")
    expect transcript("").contains("You fetch your coat")
    expect not transcript(first_cake + second_cake + third_cake).contains("You fetch your coat")
  })
}

const q_hint = "Type quit to go home.\n"
const best_hint = "You can go back to a cut of your own, once you've tried one.\n"

// Types these lines before each of the answers. Each has to get the hint and the same question
// again, and change nothing else that's printed.
fn expect_asks_again(lines: [Str], hint: Str, answers: Str, seed: Int) {
  input = answers.lines().map(answer => "{lines.join("\n")}\n{answer}\n").join("")
  expected = transcript(answers, seed).lines().map(line => {
    if line.starts_with("> ") {
      "{line}\n{hint}".repeat(lines.size) + "{line}\n"
    } else {
      "{line}\n"
    }
  })

  text = transcript(input, seed)
  expect text == expected.join("")
  expect text.count(hint) == lines.size * answers.lines().size
}

test "until a cut is tried, q, think and best say how they're used, and ask again" with scenarios {
  (spellings, hint) =
    each((["q", " Q "], q_hint), (["think", "t"], think_hint), (["best", "BEST"], best_hint))
  with_game(() => {
    answers = "{others_cakes}7\nquit\n"
    for question in ["> Probe 1 of 2", "> Which slice", "> Probe 1 of 4", first_cut_question] {
      expect transcript(answers, seed: 21).contains(question)
    }

    expect transcript(answers, seed: 21).count("trusts your cuts") == 1
    for typed in [spellings[..1], spellings[..]] {
      expect_asks_again(typed, hint, answers, seed: 21)
    }
  })
}

test "q still asks again once a cut is tried, and that cut can be served" with scenarios {
  with_game(() => expect_asks_again(["q"], q_hint, first_cake + second_cake + third_cake, seed: 4))
}

test "leaving early shows the cakes that were finished, and no winner" with scenarios {
  with_game(() => {
    text = transcript(first_cake + "5\nquit\n")
    expect text.contains("=== Scores after 1 cake ===")
    expect not text.contains("Cake 2:") and not text.contains("the party!")
    expect not transcript("quit\n").contains("Scores")
  })
}

test "each question is shown before the game waits for its answer" with scenarios {
  with_game(() => {
    game = start_command("--seed 4 --cakes 3")
    expect becomes_true(1s, () => game.stdout().ends_with("> Probe 1 of 2: which spot?\n"))
    game.type_text("2\n")
    expect becomes_true(1s, () => game.stdout().ends_with("> Which slice do you take: B or C?\n"))
    game.type_text("quit\n")
    expect game.wait_for_exit(1s) == 0
  })
}

test "everyone has to cut equally often" with scenarios {
  with_game(() => {
    expect run_command("--cakes {each(-3, 0, 4)}") == CommandResult {
      exit_code: 2,
      stderr: "bean: --cakes: must be 3, 6, 9 or so on, so that all cut equally often (see --help)\n",
    }
  })
}

test "any party can be played to its end, on 80 columns" (seed: Int, noise: Text) with scenarios {
  with_game(() => {
    text = transcript("x{noise.replace("\n", "\nx")}\n" + any_answer.repeat(9), seed)
    expect text.count("Everyone bites.") == 3
    expect text.count("to an onlooker") == 3
    expect text.lines().all(line => line.size < 80)
  })
}

test "a player who knows the seed finds every bean, and it's still there at the crowning" (
  seed: Int,
) with scenarios {
  var input = "", expected = List<Text>()
  for stream in 1..=3 {
    var rng = random.stream(seed, stream)
    spot = cake.bake(edit rng).bean + 1

    // If slice A is gone, B is taken. Otherwise the spare answer is refused at the next question.
    input.add(if stream < 3 { "{spot}\na\nb\n" } else { "{spot}\n1 7 13\nserve\n" })
    expected.push("Clink! The bean is at {spot}.")
    expected.push("Everyone bites. The bean is at {spot},")
  }

  with_game(() => {
    lines = transcript(input, seed).lines().map(line => "{line}")
    told = lines.filter(line => line.contains("The bean is at"))
    expect told.size == expected.size
    for index, line in told { expect line.starts_with(expected[index]) }
  })
}
