// The forecast that `think` prints for a cut that the player is trying.
import server/scenarios
import ./main {
  any_answer, cut_refusal, forecasts, four_probes, from_third_cake, next_cut_question, think_hint,
  transcript, with_game,
}

test "think prints a forecast for the cut that was tried, and asks again" with scenarios {
  with_game(() => {
    text = from_third_cake(4, "{four_probes}1 5 9\nthink\nserve\n")
    forecast = """
        chance of getting    A    B    C
        Felix              73%   0%  27%
        Anton              23%   4%  73%
        You                 4%  96%   0%
      You can expect 9.7 points. Your chance of the crown is <1%.
      The chance that they'll feel fooled is 50%.
      """

    expect text.contains(
      "{next_cut_question}\n{forecast}\n\n{next_cut_question}Felix takes A.\nAnton takes C.\n"
    )
  })
}

test "each cut gets its own forecast, and only a suspicious one can fool anyone" with scenarios {
  with_game(() => {
    text = from_third_cake(4, "{four_probes}1 7 13\n T \n14 3 5\nthink\nserve\n")
    expect forecasts(text) == [
      "A B C Felix 67% 0% 33% Anton 20% 25% 55% You 13% 75% 12% "
        + "You can expect 14.3 points. Your chance of the crown is 4%.",
      "A B C Felix 55% 1% 44% Anton 24% 56% 20% You 21% 43% 36% "
        + "You can expect 22.8 points. Your chance of the crown is 36%. "
        + "The chance that they'll feel fooled is 100%.",
    ]

    expect text.contains("Felix now trusts your cuts 37%, and Anton 40%.")
  })
}

test "a forecast tells the unlikely from the impossible" with scenarios {
  with_game(() => {
    expect forecasts(from_third_cake(4, "2\n1 5 9\nthink\n")) == [
      "A B C Felix 96% 0% 4% Anton 4% <1% 96% You <1% >99% 0% "
        + "You can expect 10.0 points. Your chance of the crown is <1%. "
        + "The chance that they'll feel fooled is 0%.",
    ]
  })
}

test "a player who has felt only crumbs gets a forecast too" with scenarios {
  with_game(() => {
    expect forecasts(from_third_cake(4, "5\n8\n13\n18\n1 5 9\nthink\n")) == [
      "A B C Felix 59% 0% 41% Anton 35% 6% 59% You 6% 94% <1% "
        + "You can expect 9.7 points. Your chance of the crown is <1%. "
        + "The chance that they'll feel fooled is 67%.",
    ]
  })
}

test "a forecast can be certain" with scenarios {
  with_game(() => {
    expect forecasts(from_third_cake(2, "7\n1 7 10\nthink\n")) == [
      "A B C Odile 0% 85% 15% Anton 0% 15% 85% You 100% 0% 0% "
        + "You can expect 12.0 points. Your chance of the crown is 0%. "
        + "The chance that they'll feel fooled is 0%.",
    ]
  })
}

// Unrounded, Anton would value B and C the same, and take the earlier.
test "rounded belief can settle a tie, and the forecast follows it" with scenarios {
  with_game(() => {
    text = from_third_cake(19, "3\n8\n8 11 17\nthink\nserve\n")
    [forecast] = forecasts(text) else panic("there was one")
    expect forecast.contains("Anton 90% 0% 10%")
    expect forecast.contains("You can expect 8.0 points.")
    expect text.contains("Anton takes C.\nMarta takes A.\n")
  })
}

test "a cut that's refused leaves the last one to think over" with scenarios {
  with_game(() => {
    text = from_third_cake(21, "7\n1 6 11\n1 6 6\nthink\nthink\nserve\n")
    forecast = "A B C Odile 14% 28% 58% Anton 10% 61% 29% You 76% 11% 13% "
      + "You can expect 13.7 points. Your chance of the crown is 11%."
    expect forecasts(text) == [forecast, forecast]
    expect text.count(cut_refusal) == 1
    expect text.contains("Odile takes C.\nAnton takes B.\n")
  })
}

test "thinking before every answer changes nothing else in any party" (seed: Int) with scenarios {
  with_game(() => {
    input = any_answer.repeat(18)
    text = transcript(input.replace("\n", "\nthink\n"), seed, cakes: 6)
    expect forecasts(text).size == 2
    expect text.lines().all(line => line.size < 80)

    // Leaves out each question that was answered with think, along with the reply.
    replies = text.split_text("\n> ").filter(reply => {
      not reply.ends_with(think_hint.trim_end()) and not reply.contains("chance of getting")
    })

    expect replies.join("\n> ") == transcript(input, seed, cakes: 6)
  })
}
