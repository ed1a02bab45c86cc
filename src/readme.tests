// README.md's example has to run as it's shown.
import server/scenarios
import ./main { first_cake, four_probes, second_cake, transcript, with_game }

const readme: [u8] = embed "../README.md"

test "the example in README.md is what the game prints" with scenarios {
  [_, example, _] = readme.utf8_lossy().split_text("```\n").list() else panic("there's one example")

  // The line after each question is the player's.
  var typed = "", printed = "", is_answer = false
  for line in example.lines() {
    if is_answer { typed.add("{line}\n") } else { printed.add("{line}\n") }
    is_answer = line.starts_with("> ")
  }

  expect printed.contains("You can expect")
  with_game(() => {
    expect transcript(first_cake + second_cake + four_probes + typed).contains(printed)
  })
}
