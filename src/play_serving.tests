// Which cut is served, and which lines serve it.
import server/scenarios
import ./fixtures { squeezed }
import ./main {
  after_scores, cut_refusal, first_cake, four_probes, from_third_cake, next_cut_question, recap_of,
  second_cake, text_after, transcript, with_game,
}

const one_try = "{four_probes}1 5 9\n"

table Gap | typed: Str {
  space   | " "
  comma   | ","
  tab     | "\t"
  cr      | "\r"
}

test "only the last cut that the player tried is served" with scenarios {
  with_game(() => {
    text = transcript(first_cake + second_cake + "2\nserve\n1 7 13\n1 1 2\n9,2,1\nserve\n")
    expect text.count(cut_refusal) == 2
    expect text.contains("Without the bean, A would be a poor slice for you.")
    expect text.contains("Felix takes A.\nAnton takes C.\nYou take what's left, B.\n")
    expect text.contains("A (1)   B (2-8) bean       C (9-18)")
  })
}

test "a stray Enter is refused, and another cut can still be served" with scenarios {
  with_game(() => {
    text = from_third_cake(4, "{one_try}\n14 3 5\nserve\n")
    expect text.split_text(next_cut_question).list()[1] == cut_refusal
    expect recap_of(text)
      .contains("You could expect 22.8 points from this cut, and no cut was better.")
  })
}

test "no line that's only like serve serves the cut" with scenarios {
  with_game(() => {
    slips = "\n   \n,\n\r\ny\nyes\nok\nser\nserved\nserve now\ns s\n1 5 9 serve\n"
    text = from_third_cake(4, "{one_try}{slips}quit\n")
    expect text.split_text(next_cut_question).list()[1..13] == [cut_refusal; 12]
    expect text.contains("=== Scores after 2 cakes ===")
    expect text.replace("{cut_refusal}{next_cut_question}", "")
      == from_third_cake(4, "{one_try}quit\n")
  })
}

test "a cut isn't served by the end of the input" with scenarios {
  with_game(() => {
    text = transcript(first_cake + second_cake + one_try)
    expect text.contains("{next_cut_question}\nYou fetch your coat")
    expect squeezed(text_after("=== Scores after 2 cakes ===", text))
      == "crowns toppings score You 2 15 75 Felix 0 21 21 Anton 0 15 15 "
        + "For the same guests and cakes again, play with --seed 4."
  })
}

test "a last line serves the cut even with no newline after it" with scenarios {
  with_game(() => {
    input = "{first_cake}{second_cake}{one_try}serve"
    expect transcript(input) == transcript("{input}\n")
    expect transcript(input).contains("Scores after 3 cakes")
  })
}

test "serve and s can be in either case, with spaces and commas around them" with scenarios {
  with_game(() => {
    text = from_third_cake(4, "{one_try}{each(" S ", "SERVE,")}\n")
    expect after_scores(text) == ["", "Felix now trusts your cuts 83%, and Anton 85%."]
  })
}

test "any line whose one word is serve or s does serve the cut" (
  before: List<Gap>,
  is_short: Bool,
  capitals: [Bool; 5],
  after: List<Gap>,
) with scenarios {
  set_time_limit(120s)
  var line = before.map(gap => gap.typed).join("")
  for at, letter in (if is_short { "s" } else { "serve" }).bytes {
    line.push_char(Char(if capitals[at] { letter.upper_ascii() } else { letter }))
  }

  line.add(after.map(gap => gap.typed).join(""))
  with_game(() => {
    expect from_third_cake(4, "{one_try}{line}\n") == from_third_cake(4, "{one_try}serve\n")
  })
}
