// What the recap says that each cut gave away, and which cut would have been best.
import server/scenarios
import ./main {
  any_probes, first_cake, fooling_then_plain, four_probes, from_third_cake, recap_of, second_cake,
  third_cake, transcript, with_game,
}

test "the party ends with what each cut gave away, and the scores" with scenarios {
  with_game(() => {
    text = transcript(first_cake + second_cake + third_cake)
    expect text.contains(
      "Cake 1: Felix's cut pointed the wrong way.\n  Felix had found the bean, and cut A as a decoy."
    )
    expect text.contains(
      "Cake 2: Anton's cut hinted at the bean.\n  Anton had found the bean, and cut honestly."
    )
    expect text.ends_with("""
      Cake 3: your cut pointed the wrong way.
        You had found the bean. The cut talked Felix out of B and into A. Had nobody
        read the cut, Anton would have taken C, leaving you A. You could expect 24.5
        points from this cut, and 25.1 from the best, 3 5 14. The crown went to you.

        chance of the bean         A (1)   B (2-8) bean       C (9-18)
        to an onlooker        6% ->  71%    39% ->  12%    56% ->  17%
        to Felix              8% ->  76%    58% ->  15%    33% ->   9%
        to Anton              0% ->   0%    50% ->  50%    50% ->  50%

      === Scores after 3 cakes ===
               crowns  toppings  score
        You         3        26    116
        Anton       0        30     30
        Felix       0        23     23

      You win the party!
      For the same guests and cakes again, play with --seed 4.

      """)
  })
}

test "the recap doesn't give Anton the slice that Felix would have had" with scenarios {
  with_game(() => {
    text = from_third_cake(4, "{any_probes}1 5 9\nserve\n")
    expect text.contains("Felix takes A.\nAnton takes C.\nYou take what's left, B.\n")
    expect recap_of(text).contains(
      "The cut talked Felix out of C and into A. "
        + "Had nobody read the cut, Anton would have taken A, leaving you B. "
        + "You could expect 10.1 points from this cut, and 21.6 from the best, 1 2 9. "
        + "The crown went to Felix."
    )

    expect text.contains("Without the bean, A would be a poor slice for you.")
    expect recap_of(text).contains("to an onlooker 22% -> 54% 22% -> 22% 56% -> 24%")
  })
}

test "if the first chooser wasn't talked round, the second is judged as they chose" with scenarios {
  with_game(() => {
    text = from_third_cake(4, "{any_probes}1 8 17\nserve\n")
    expect text.contains("Felix takes A.\nAnton takes C.\n")
    expect recap_of(text)
      .contains("Felix would have taken A anyway. The cut talked Anton out of B and into C.")
  })
}

test "the replay covers a second chooser who had found the bean" with scenarios {
  with_game(() => {
    text = from_third_cake(2, "{any_probes}1 7 10\nserve\n")
    expect text.contains("Odile takes B.\nAnton takes C.\n")
    expect recap_of(text).contains(
      "The cut talked Odile out of C and into B. "
        + "Had nobody read the cut, Anton would have taken B, leaving you A."
    )

    expect recap_of(text).contains("to an onlooker 33% -> 14% 17% -> 66% 50% -> 20%")
  })
}

test "the recap compares the player's cut with the best" with scenarios {
  with_game(() => {
    expect recap_of(from_third_cake(4, "{four_probes}1 5 9\nthink\nserve\n")).contains(
      "You could expect 9.7 points from this cut, and 22.8 from the best, 3 5 14. "
        + "The crown went to Felix."
    )

    expect recap_of(from_third_cake(4, "5\n8\n13\n18\n1 5 9\nthink\nserve\n"))
      .contains("You could expect 9.7 points from this cut, and 17.2 from the best, 10 16 18.")
  })
}

test "the recap says so if no cut was better" with scenarios {
  with_game(() => {
    expect recap_of(from_third_cake(4, "{four_probes}1 7 13\n T \n14 3 5\nthink\nserve\n"))
      .contains("You could expect 22.8 points from this cut, and no cut was better. The crown")
  })
}

test "the recap names a better cut even if its points round to the same" with scenarios {
  with_game(() => {
    expect recap_of(transcript("{first_cake}{second_cake}8\n14\n16\n18\n3 5 12\nserve\n"))
      .contains("You could expect 19.4 points from this cut, and 19.4 from the best, 4 5 13.")
  })
}

test "the recap goes by the trust that the player had then, even if they never thought"
    with scenarios {
  with_game(() => {
    text = recap_of(from_third_cake(4, fooling_then_plain, cakes: 6))
    (third, some(later)) = text.cut_text("Cake 4:") else panic("it was played")
    expect third.contains(
      "You could expect 21.1 points from this cut, and 25.1 from the best, 3 5 14."
    )
    expect later.contains(
      "You could expect 13.3 points from this cut, and 23.5 from the best, 5 11 18."
    )
    expect text.count("You could expect") == 2
  })
}
