// How questions are asked, and the lines that get the same question again.
import server/scenarios { becomes_true, start_command }
import ./main {
  first_cake, first_cut_question, others_cakes, second_cake, think_hint, third_cake, transcript,
  with_game,
}
import ./story

const q_hint = "Type quit to go home.\n"
const best_hint = "You can go back to a cut of your own, once you've tried one.\n"

// Types these lines before each of the answers. Each has to get the hint and the same question
// again, and change nothing else that's printed.
fn expect_asks_again(lines: [Str], hint: Str, answers: Str, seed: Int) {
  input = answers.lines().map(answer => "{lines.join("\n")}\n{answer}\n").join("")
  expected = transcript(answers, seed).lines().map(line => {
    if line.starts_with("> ") {
      "{line}\n{hint}".repeat(lines.size) + "{line}\n"
    } else {
      "{line}\n"
    }
  })

  text = transcript(input, seed)
  expect text == expected.join("")
  expect text.count(hint) == lines.size * answers.lines().size
}

test "each question is shown before the game waits for its answer" with scenarios {
  with_game(() => {
    game = start_command("--seed 4 --cakes 3")
    expect becomes_true(1s, () => game.stdout().ends_with("> Probe 1 of 2: which spot?\n"))
    game.type_text("2\n")
    expect becomes_true(1s, () => game.stdout().ends_with("> Which slice do you take: B or C?\n"))
    game.type_text("quit\n")
    expect game.wait_for_exit(1s) == 0
  })
}

test "a wrong answer is explained, and costs nothing" with scenarios {
  with_game(() => {
    text = transcript("\n19\nHELP\n9\n9\n2\nd\na\nc\n")
    expect text.count("Type one number from 1 to 18.") == 2
    expect text.count(story.help) == 2
    expect text.contains("You've tried there.\n> Probe 2 of 2: which spot?\nClink!")
    expect text.contains("Type a slice's letter.")
    expect text.contains("Slice A is already taken.")
    expect text.contains("You wear the crown!")
  })
}

test "h and ? print just what help does" with scenarios {
  with_game(() => {
    answers = first_cake + second_cake
    text = transcript("{each("h", "?")}\n{answers}")
    expect text == transcript("help\n{answers}")
    expect text.count(story.help) == 2
  })
}

test "until a cut is tried, q, think and best say how they're used, and ask again" with scenarios {
  (spellings, hint) =
    each((["q", " Q "], q_hint), (["think", "t"], think_hint), (["best", "BEST"], best_hint))
  with_game(() => {
    answers = "{others_cakes}7\nquit\n"
    for question in ["> Probe 1 of 2", "> Which slice", "> Probe 1 of 4", first_cut_question] {
      expect transcript(answers, seed: 21).contains(question)
    }

    expect transcript(answers, seed: 21).count("trusts your cuts") == 1
    for typed in [spellings[..1], spellings[..]] {
      expect_asks_again(typed, hint, answers, seed: 21)
    }
  })
}

test "q still asks again once a cut is tried, and that cut can be served" with scenarios {
  with_game(() => expect_asks_again(["q"], q_hint, first_cake + second_cake + third_cake, seed: 4))
}
