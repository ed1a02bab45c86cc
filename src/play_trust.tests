// When the guests' trust in the player moves, and how the player is told.
import server/scenarios
import ./fixtures { squeezed }
import ./main {
  after_scores, any_probes, first_cut_question, fooling_then_plain, four_probes, from_third_cake,
  others_cakes, recap_of, transcript, with_game,
}

test "the welcome and the help both say when trust moves" (seed: Int) with scenarios {
  with_game(() => {
    text = transcript("help\n", seed)
    expect text.lines().all(line => line.size < 80)

    [welcome, reply, _] = text.split_text("\n> ").list() else panic("it asked twice")
    for part in [welcome, reply] {
      said = squeezed(part)
      expect said.contains("Trust moves only when the game has pointed out a poor slice")
      expect said.contains("trust that cutter more if the bean was in such a slice")
      expect said.contains("Otherwise they feel fooled and trust the cutter less")
      expect said.contains("A milder cut can still sway them, and costs no trust.")
      expect not said.contains("remember being fooled")
    }
  })
}

test "the player is told the guests' trust once before cutting, and again if it moves"
    with scenarios {
  with_game(() => {
    text = from_third_cake(4, "{four_probes}help\n1 1 1\n1 7 13\n1 5 9\nserve\n")
    expect text.contains("\nFelix trusts your cuts 75%, and Anton 80%.\n{first_cut_question}")
    expect text.count("trusts your cuts") == 2

    expect after_scores(text) == ["", "Felix now trusts your cuts 83%, and Anton 85%."]
  })
}

test "both guests' trust is told if only one's moves" with scenarios {
  with_game(() => {
    text = from_third_cake(2, "7\n1 7 10\nserve\n")
    expect text.contains("Odile trusts your cuts 90%, and Anton 80%.")
    expect text.contains("Odile now trusts your cuts 90%, and Anton 85%.")
  })
}

test "trust carries over, and isn't told after a cake that leaves it alone" with scenarios {
  with_game(() => {
    text = from_third_cake(4, fooling_then_plain, cakes: 6)
    expect text.contains("Scores after 6 cakes")
    expect text.lines().filter(line => line.contains("trusts your cuts")) == [
      "Felix trusts your cuts 75%, and Anton 80%.",
      "Felix now trusts your cuts 37%, and Anton 40%.",
      "Felix trusts your cuts 37%, and Anton 40%.",
    ]
  })
}

test "trust falls to 0%, and then is only told before each cut" with scenarios {
  with_game(() => {
    text = transcript("{others_cakes}{any_probes}1 2 9\nserve\n".repeat(10), seed: 1, cakes: 30)
    expect text.contains("Scores after 30 cakes")

    told = text.lines().filter(line => line.contains("trusts your cuts"))
    falls = [(27, 45), (13, 22), (6, 11), (3, 5), (1, 2), (0, 1), (0, 0)]
    expect told.filter(line => line.contains("now trusts")).map(line => "{line}")
      == falls.map(
        ((marta, odile)) => "Marta now trusts your cuts {marta}%, and Odile {odile}%."
      )[..]
    expect told[2 * falls.size..] == ["Marta trusts your cuts 0%, and Odile 0%."; 3]
  })
}

test "a mild bluff can talk a guest out of the bean, and costs no trust" with scenarios {
  with_game(() => {
    text = from_third_cake(4, "{four_probes}3 7 14\nthink\nserve\n")
    expect text.contains("You can expect 15.6 points.")
    expect text.contains("Felix takes A.\nAnton takes C.\n")
    expect recap_of(text).contains("The cut talked Felix out of C and into A.")
    for absent in ["poor slice", "fooled", "now trusts"] { expect not text.contains(absent) }
  })
}

test "a bold bluff is pointed out, and costs trust" with scenarios {
  with_game(() => {
    text = from_third_cake(4, "{four_probes}3 6 14\nthink\nserve\n")
    expect text.contains("Without the bean, A would be a poor slice for you.")
    expect text.contains("The chance that they'll feel fooled is 100%.")

    expect after_scores(text) == ["", "Felix now trusts your cuts 37%, and Anton 40%."]
  })
}
