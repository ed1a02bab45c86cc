// The ways that a party ends.
import server/scenarios
import /src/main { any_answer, first_cake, second_cake, third_cake, transcript, with_game }

test "any party can be played to its end, on 80 columns" (seed: Int, noise: Text) with scenarios {
  with_game(() => {
    text = transcript("x{noise.replace("\n", "\nx")}\n" + any_answer.repeat(9), seed)
    expect text.count("Everyone bites.") == 3
    expect text.count("to an onlooker") == 3
    expect text.lines().all(line => line.size < 80)
  })
}

test "quit and the end of the input both end the party" with scenarios {
  with_game(() => {
    expect transcript("quit\n" + first_cake) == transcript("")
    expect transcript("").contains("You fetch your coat")
    expect not transcript(first_cake + second_cake + third_cake).contains("You fetch your coat")
  })
}

test "leaving early shows the cakes that were finished, and no winner" with scenarios {
  with_game(() => {
    text = transcript(first_cake + "5\nquit\n")
    expect text.contains("=== Scores after 1 cake ===")
    expect not text.contains("Cake 2:") and not text.contains("the party!")
    expect not transcript("quit\n").contains("Scores")
  })
}
