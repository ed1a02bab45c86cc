// The player at the keyboard, who is asked a line and answers with one.
import io
import ./answers
import ./board
import ./cake { Probe }
import ./forecast { Forecast }
import ./guests
import ./ring { Cut, Slice, Spot, spot_count }
import ./round { Event, Player }
import ./scene { Scene }
import ./story
import ./thinking

// The player typed quit, or the input ended.
pub data WentHome {}

pub type Dialog { input: io.Reader }

pub fn Dialog.new() -> Dialog { Dialog { input: io.stdin() } }

// Returns the words of the first answer that isn't about help or quitting.
fn Dialog.ask(edit self, question: Str) -> List<Text> {
  loop {
    Console.print("> {question}")
    line = @input.read_line() else fail WentHome {}
    typed = answers.words(line)
    match answers.command(typed) {
      some(:quit) => fail WentHome {}
      some(:q) => Console.print("Type quit to go home.")
      some(:help) => Console.print("\n{story.help}\n")
      else => return typed
    }
  }
}

// The same, for when the player isn't trying a cut, and so has none to think over or go back to.
fn Dialog.ask_without_cut(edit self, question: Str) -> List<Text> {
  loop {
    typed = @ask(question)
    match answers.command(typed) {
      some(:think) => Console.print("You can think over a cut of your own, once you've tried one.")
      some(:best) => Console.print("You can go back to a cut of your own, once you've tried one.")
      else => return typed
    }
  }
}

const cut_refusal = "A cut is three different numbers from 1 to {spot_count}."

fn Dialog.first_cut(edit self) -> Cut {
  loop {
    typed = @ask_without_cut("Where does each slice start? Type three spots, such as 1 7 13.")
    if answers.cut(typed) is some(cut) { return cut }
    Console.print(cut_refusal)
  }
}

// Returns the cut that the player turns to next, or none if they serve the one that's shown.
fn Dialog.next_cut(edit self, scene: Scene, probes: [Probe], shown: Cut, tried: [Cut]) -> Cut? {
  require not tried.is_empty()

  outlook = Forecast(scene, probes, shown)
  loop {
    typed = @ask("Type serve, think or best, or try three other spots.")
    match answers.command(typed) {
      some(:serve) => return none
      some(:think) => Console.print(thinking.report(outlook))
      some(:best) => {
        best = forecast.best(scene, probes, tried)
        Console.print(thinking.best_so_far(best))
        return best.cut
      }
      else => {
        if answers.cut(typed) is some(cut) { return cut }
        Console.print(cut_refusal)
      }
    }
  }
}

pub Dialog is Player {
  fn probe(edit self, scene: Scene, probes: [Probe]) -> Spot fails WentHome | io.Error {
    if probes.is_empty() { Console.print(story.fresh_cake(scene)) }

    allowed = scene.probes_allowed(guests.player)
    loop {
      typed = @ask_without_cut("Probe {probes.size + 1} of {allowed}: which spot?")
      match answers.spot(typed) {
        none => Console.print("Type one number from 1 to {spot_count}.")
        some(spot) if probes.any(probe => probe.spot == spot) =>
          Console.print("You've tried there.")
        some(spot) => return spot
      }
    }
  }

  // The player may try as many cuts as they like, and serves the last.
  fn cut(edit self, scene: Scene, probes: [Probe]) -> Cut fails WentHome | io.Error {
    // A forecast is made from just what the player was handed.
    claim before Forecast.new(seen, known, _) { seen == scene and known == probes }

    // `best` only names, and the game only shows, a cut that was typed for this cake.
    claim before thinking.best_so_far(named) { answers.cut returned some(named.cut) }
    claim before story.draw_cut(_, _, drawn) { answers.cut returned some(drawn) }

    // The cut that's served is the one that was shown last.
    claim if succeeds {
      last story.draw_cut(_, _, drawn) returned _ and drawn == result
    }

    // It's only served if the last line that the player typed has the one word serve or s.
    claim if succeeds {
      last io.Reader.read_line returned some(line)
        and (answers.is_only_word("serve", line) or answers.is_only_word("s", line))
    }

    Console.print("\n{board.strip(scene, probes, none)}\n")
    Console.print(story.trust_before_cut(scene))
    var cut = @first_cut(), tried = List<Cut>()
    loop {
      invariant answers.cut returned some(cut)
      invariant every earlier in tried { answers.cut returned some(earlier) }

      // Every cut counts toward the best, with or without `think`, since thinking changes nothing.
      tried.push_unique(cut)
      Console.print(story.draw_cut(scene, probes, cut))
      cut = @next_cut(scene, probes, cut, tried) else return cut
    }
  }

  fn pick(edit self, _scene: Scene, _probes: [Probe], _cut: Cut, left: [Slice]) -> Slice
      fails WentHome | io.Error {
    loop {
      typed = @ask_without_cut("Which slice do you take: {board.letters(left, "or")}?")
      match answers.slice(typed) {
        none => Console.print("Type a slice's letter.")
        some(slice) if left.has(slice) => return slice
        some(slice) => Console.print("Slice {slice.letter} is already taken.")
      }
    }
  }

  fn notice(edit self, scene: Scene, event: Event) {
    match event {
      :felt(probes) => Console.print(story.felt(probes))
      // The player has just seen their own cut.
      :cut(probes, cut) => if scene.cutter != guests.player {
        Console.print("\n{story.does(scene.guests, scene.cutter, "cut")} the cake.")
        Console.print(story.draw_cut(scene, probes, cut))
      }
      :picked(seat, slice) => Console.print(story.picked(scene, seat, slice))
    }
  }
}
