// Which slices the game points out as poor, and how much belief they draw.
import server/scenarios
import ./fixtures { squeezed }
import ./main {
  after_scores, any_probes, first_cake, four_probes, from_third_cake, recap_of, second_cake,
  text_after, transcript, with_game,
}

test "a wide slice with poor toppings isn't remarked on" with scenarios {
  with_game(() => {
    text = from_third_cake(4, "{any_probes}2 10 15\nserve\n")
    expect not squeezed(text).contains("poor slice")
    expect text.contains("Felix takes A.\nAnton takes C.\n")
    expect text.contains("The bean is at 2, in slice A.")
    expect recap_of(text).contains("to an onlooker 44% -> 29% 28% -> 18% 28% -> 52%")
  })
}

test "a narrow slice with rich toppings is remarked on" with scenarios {
  with_game(() => {
    text = from_third_cake(4, "{any_probes}1 12 14\nserve\n")
    expect text.contains(
      "Without the bean, B would be a poor slice for you. The others will notice."
    )

    expect recap_of(text).contains("to an onlooker 61% -> 20% 11% -> 46% 28% -> 35%")
  })
}

test "a slice that's worth exactly half of an even share isn't remarked on" with scenarios {
  with_game(() => {
    text = from_third_cake(2, "{any_probes}1 6 10\nserve\n")
    expect text.contains("Scores after 3 cakes")
    expect not squeezed(text).contains("poor slice")
  })
}

test "three slices of equal worth move nobody's chances" with scenarios {
  with_game(() => {
    text = from_third_cake(21, "{any_probes}1 6 11\nserve\n")
    expect recap_of(text).contains("your cut gave little away.")
    expect recap_of(text).contains("to an onlooker 28% -> 28% 28% -> 28% 44% -> 44% to Odile")

    words = recap_of(text).words().list()
    expect words.count(word => word == "->") == 9
    for index, word in words {
      if word == "->" { expect words[index - 1] == words[index + 1] }
    }
  })
}

test "two poor slices are both remarked on, and the bean may be in either" with scenarios {
  with_game(() => {
    text = transcript("{first_cake}{second_cake}{four_probes}1 2 3\nthink\nserve\n")
    third = text_after("=== Cake 3 of", text)
    expect third.contains("Without the bean, A or B would be a poor slice for you.")
    expect third.contains(
      "You can expect 6.6 points. Your chance of the crown is 19%.\n"
        + "The chance that they'll feel fooled is 50%.\n"
    )

    expect third.contains("The bean is at 2, in slice B.")
    expect after_scores(third) == ["", "Felix now trusts your cuts 83%, and Anton 85%."]
    expect recap_of(text).starts_with("your cut pointed two ways.")
  })
}
