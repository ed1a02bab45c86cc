// Who Gets the Bean: a cut-and-choose game over a cake with a hidden bean.
import cli
import io
import ./cake { Cake, Probe }
import ./dialog { Dialog, WentHome }
import ./guests { seat_count }
import ./party { Party }
import ./recap
import ./round
import ./story

type Cakes = Int
  where it > 0 and it % seat_count == 0, "must be 3, 6, 9 or so on, so that all cut equally often"

// Probe the cake, read the cut, and find the bean.
data Options {
  cakes: Cakes = 6,  // how many cakes to play
  seed: Int?,        // bake the same cakes, for the same guests, as before
}

Options is cli.Cli

// The player can't peek either, and isn't lied to. Every probe that reaches them is a real one, at
// a spot that they asked for.
claim before Dialog.probe(_, _, probes) inside round.play { asked_for(probes) }
claim before Dialog.cut(_, _, probes) inside round.play { asked_for(probes) }
claim before Dialog.pick(_, _, probes, _, _) inside round.play { asked_for(probes) }

claim before Dialog.notice(_, _, event) inside round.play {
  match event {
    :felt(probes) | :cut(probes, _) => asked_for(probes)
    :picked(_, _) => true
  }
}

spec fn asked_for(probes: [Probe]) -> Bool {
  every probe in probes {
    Dialog.probe returned probe.spot and Cake.probe returned probe
  }
}

// If the player cut, the slices are picked from the cut that they served.
claim before round.take_slice(seen, _, _, cut, _, _) inside round.play {
  seen.cutter != guests.player or last Dialog.cut returned cut
}

// Input is only taken a whole line at a time, so that part of a line can't pass for an answer.
claim never uses Stdin except [io.stdin, io.Reader.read_line]

// The cake that's shown at the crowning is the one that was just served.
claim before story.crowning(_, served) { last Party.serve returned served }

fn play(edit party: Party, cakes: Cakes) {
  var dialog = Dialog()
  Console.print(story.welcome(party.guests))
  for _ in 0..cakes {
    Console.print(story.heading(party, cakes))
    served = party.serve(edit dialog)
    Console.print(story.crowning(party, served))
    if story.trust_moved(party, served) is some(line) { Console.print("\n{line}") }
  }
}

fn main() -> u8 {
  options = cli.read<Options>("bean") catch e { return cli.report(e) }
  var party = Party(options.seed else Random.below(1_000_000))
  play(edit party, options.cakes) catch e {
    match e {
      WentHome(_) => Console.print("\nYou fetch your coat, and slip out into the snow.")
      io.Error(reason) => return io.report(1, "bean: {reason}")
    }
  }

  if not party.rounds.is_empty() { Console.print(recap.recap(party, options.cakes)) }
  0
}
