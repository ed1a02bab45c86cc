// Who Gets the Bean: a cut-and-choose game over a cake with a hidden bean.
import cli
import io
import ./dialog { Dialog, WentHome }
import ./guests { seat_count }
import ./party { Party }
import ./recap
import ./story

type Cakes = Int
  where it > 0 and it % seat_count == 0, "must be 3, 6, 9 or so on, so that all cut equally often"

// Probe the cake, read the cut, and find the bean.
data Options {
  cakes: Cakes = 6,  // how many cakes to play
  seed: Int?,        // bake the same cakes, for the same guests, as before
}

Options is cli.Cli

fn play(edit party: Party, cakes: Cakes) {
  var dialog = Dialog()
  Console.print(story.welcome(party.guests))
  for _ in 0..cakes {
    Console.print(story.heading(party, cakes))
    served = party.serve(edit dialog)
    Console.print(story.crowning(party, served))
  }
}

fn main() -> u8 {
  options = cli.read<Options>("bean") catch e { return cli.report(e) }
  var party = Party(options.seed else Random.below(1_000_000))
  play(edit party, options.cakes) catch e {
    match e {
      WentHome(_) => Console.print("\nYou fetch your coat, and slip out into the snow.")
      io.Error(reason) => return io.report(1, "bean: {reason}")
    }
  }

  if not party.rounds.is_empty() { Console.print(recap.recap(party, options.cakes)) }
  0
}
