// Runs the real main on a simulated machine. This file tests the command line. The rules of play
// are tested in play_*.tests, a file for each, with the helpers here.
import server/scenarios { CommandResult, run_command }
import ./fixtures { squeezed }

pub fn with_game(scene: fn()) { scenarios.run(main, autostart: false, scene) }

// All that the game prints for these answers. With seed 4 the guests are Felix and Anton, and the
// beans are at 2, 6 and 2.
pub fn transcript(input: Str, seed: Int = 4, cakes: Int = 3) -> Text {
  result = run_command("--cakes {cakes} --seed={seed}", input: input)
  expect (result.exit_code, result.stderr) == (0, "")
  result.stdout
}

// What's printed from the third cake on, when the player gives these answers in it. That's the
// first that they cut.
pub fn from_third_cake(seed: Int, input: Str, cakes: Int = 3) -> Text {
  text_after("=== Cake 3 of", transcript(others_cakes + input, seed, cakes))
}

pub fn text_after(marker: Str, text: Str) -> Text {
  text.cut_text(marker).1 else panic("the game didn't print {marker}")
}

// The text's recap from the third cake on, squeezed.
pub fn recap_of(text: Str) -> Text { squeezed(text_after("Cake 3:", text)) }

// The two lines after the first table of scores in the text.
pub fn after_scores(text: Str) -> List<Text> {
  text_after("score so far\n", text).lines()[3..5].map(line => "{line}")
}

// Each forecast in the text, up to the question that follows it, squeezed.
pub fn forecasts(text: Str) -> List<Text> {
  text.split_text("chance of getting")
    .list()[1..]
    .map(rest => squeezed(rest.cut_text(next_cut_question).0))
}

// Answers for seed 4.
pub const first_cake = "2\nc\n"
pub const second_cake = "5\n7\na\n"
pub const third_cake = "2\n1 2 9\nserve\n"
pub const four_probes = "1\n4\n7\n10\n"  // These leave the third cake's bean at 2 or 18.

// Answers for any seed. Where the game takes fewer, the spare ones are refused.
pub const others_cakes = "3\n8\na\nb\n3\n8\na\nb\n"  // These get through two cakes that others cut.
pub const any_probes = "3\n8\n12\n16\n"
pub const any_answer = "{any_probes}2 5 11\nserve\na\nb\n"  // Sooner or later one of these will do.

// With seed 4, the player's first cut leaves the guests feeling fooled, and their second is plain.
pub const fooling_then_plain = "2\n1 8 17\nserve\n{others_cakes}1\n1 7 13\nserve\n"

pub const first_cut_question = "> Where does each slice start? Type three spots, such as 1 7 13.\n"
pub const next_cut_question = "> Type serve, think or best, or try three other spots.\n"
pub const cut_refusal = "A cut is three different numbers from 1 to 18.\n"
pub const think_hint = "You can think over a cut of your own, once you've tried one.\n"

test "everyone has to cut equally often" with scenarios {
  with_game(() => {
    expect run_command("--cakes {each(-3, 0, 4)}") == CommandResult {
      exit_code: 2,
      stderr: "bean: --cakes: must be 3, 6, 9 or so on, so that all cut equally often (see --help)\n",
    }
  })
}
