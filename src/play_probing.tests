// Probing for the bean, and finding it at the crowning.
import random
import server/scenarios
import ./cake
import ./main { first_cake, second_cake, transcript, with_game }

test "the player probes, picks and is crowned" with scenarios {
  with_game(() => {
    text = transcript(first_cake)
    expect text.contains("Clink! The bean is at 2.")
    expect text.contains("""
      Anton takes A.
      > Which slice do you take: B or C?
      You take C.
      Felix takes what's left, B.

      Everyone bites. The bean is at 2, in slice C.
      \\^^^/  You wear the crown!

               slice  toppings  crown  score so far
        You    C             9     30            39
        Felix  B            11      -            11
        Anton  A             1      -             1
      """)
  })
}

test "two bumps give the bean away to the player" with scenarios {
  with_game(() => {
    expect transcript(first_cake + second_cake)
      .contains("A bump! The bean is right beside 7. So the bean must be at 6.")
  })
}

test "a player who knows the seed finds every bean, and it's still there at the crowning" (
  seed: Int,
) with scenarios {
  var input = "", expected = List<Text>()
  for stream in 1..=3 {
    var rng = random.stream(seed, stream)
    spot = cake.bake(edit rng).bean + 1

    // If slice A is gone, B is taken. Otherwise the spare answer is refused at the next question.
    input.add(if stream < 3 { "{spot}\na\nb\n" } else { "{spot}\n1 7 13\nserve\n" })
    expected.push("Clink! The bean is at {spot}.")
    expected.push("Everyone bites. The bean is at {spot},")
  }

  with_game(() => {
    lines = transcript(input, seed).lines().map(line => "{line}")
    told = lines.filter(line => line.contains("The bean is at"))
    expect told.size == expected.size
    for index, line in told { expect line.starts_with(expected[index]) }
  })
}
