// The ways that a party ends. Input that can't be read is tried in test/run.sh.
import server/scenarios
import ./fixtures { squeezed }
import ./main {
  any_answer, any_probes, first_cake, others_cakes, second_cake, text_after, third_cake, transcript,
  with_game,
}

test "any party can be played to its end, on 80 columns" (seed: Int, noise: Text) with scenarios {
  with_game(() => {
    text = transcript("x{noise.replace("\n", "\nx")}\n" + any_answer.repeat(9), seed)
    expect text.count("Everyone bites.") == 3
    expect text.count("to an onlooker") == 3
    expect text.lines().all(line => line.size < 80)
  })
}

test "guests who tie for the best score share the win" with scenarios {
  with_game(() => {
    text = transcript("{others_cakes}{any_probes}1 7 13\nserve\n", seed: 76)
    scores = text_after("=== Scores after 3 cakes ===\n", text).lines().map(line => squeezed(line))
    expect scores[1..4].map(row => "{row.cut(' ').0} {row.cut_last(' ').1 else ""}")
      == ["You 62", "Odile 62", "Marta 57"]
    expect scores[5] == "You and Odile share the win!"
  })
}

test "quit and the end of the input both end the party" with scenarios {
  with_game(() => {
    expect transcript("quit\n" + first_cake) == transcript("")
    expect transcript("").contains("You fetch your coat")
    expect not transcript(first_cake + second_cake + third_cake).contains("You fetch your coat")
  })
}

test "leaving early shows the cakes that were finished, and no winner" with scenarios {
  with_game(() => {
    text = transcript(first_cake + "5\nquit\n")
    expect text.contains("=== Scores after 1 cake ===")
    expect not text.contains("Cake 2:") and not text.contains("the party!")
    expect not transcript("quit\n").contains("Scores")
  })
}
