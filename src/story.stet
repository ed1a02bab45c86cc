// What the player reads as the party goes on.
import ./board { name, number }
import ./cake { Probe, Topping }
import ./guests { Guests, Seat, manner, player, rival_seats, seats }
import ./party { Party }
import ./reading { Trust }
import ./ring { Cut, Slice }
import ./round { Round }
import ./scene { Scene, chooser_probes, cutter_probes }
import ./tastes { crown_points }

// Such as "You take" or "Odile takes".
pub fn does(guests: Guests, seat: Seat, verb: Str) -> Text {
  "{name(guests, seat)} {verb}{if seat == player { "" } else { "s" }}"
}

// A guest's name in the middle of a sentence.
pub fn called(guests: Guests, seat: Seat) -> Text {
  if seat == player { "you" } else { name(guests, seat) }
}

const title = """
  WHO GETS THE BEAN

           17  18   1   2
      16   .-----------.    3
    15   .'   .-----.   '.    4
    14   |   (       )   |    5
    13   '.   '-----'   .'    6
      12   '-----------'    7
           11  10   9   8
  """

pub const help = """
  The cake is a ring of {ring.spot_count} spots, and one of them hides a bean.

  PROBE  Everyone tries {chooser_probes} spots in private, and the cutter tries {cutter_probes}.
         A knife feels the bean, a bump if it's in the next spot, or crumbs.
  CUT    The cutter makes three slices, and chooses last.
  PICK   You score your slice's toppings by your own taste, and {crown_points} more for
         the crown if it holds the bean.

  A cutter has to be happy with any slice. So if one is poor by the cutter's
  own taste, perhaps the bean makes up for it. Or perhaps that's a trick. The
  others read your cuts in the same way.
  A narrow slice looks poorer than a wide one with the same points, since it
  has less chance of the bean.

  Trust moves only when the game has pointed out a poor slice in the cut that's
  served. The guests then trust that cutter more if the bean was in such a
  slice, up to {reading.max_trust}%. Otherwise they feel fooled and trust the cutter less, down
  to 0%. A milder cut can still sway them, and costs no trust.

  Once you've tried a cut of your own, type think to see who is likely to get
  each slice, and what you'd score on average. It costs nothing. Type best to
  go back to the cut that would score most, of those you've tried on this cake.

  In the bean row, ? is where it may be, . where it isn't, and ! where it is.
  Type help to see this again, or quit to go home.
  """

pub fn welcome(guests: Guests) -> Text {
  var text = "{title}\n\n{help}\n\nSnow is falling, and two guests have come in from the cold.\n"
  for rival in guests.rivals { text.add("  {rival.title} {manner(rival)}.\n") }

  var rows: List<List<Text>> = [["points a spot"]]
  for topping in Topping.all { rows[0].push("{topping.symbol} {topping.title}") }
  for seat in seats {
    likings = Topping.all.map(topping => "{guests.tastes[seat].liking(topping)}")
    rows.push([name(guests, seat)] + likings)
  }

  "{text}\n{board.indented_table(rows, [:left, :right, :right, :right, :right])}"
}

pub fn heading(party: Party, cakes: Int) -> Text {
  cutting = does(party.guests, party.next_cutter(), "cut")
  "\n=== Cake {party.rounds.size + 1} of {cakes}: {cutting} ==="
}

pub fn fresh_cake(scene: Scene) -> Text {
  order = scene.order().map(seat => called(scene.guests, seat)).join(", then ")
  "The order of choosing is {order}.\n\n{board.strip(scene, [], none)}\n"
}

pub fn felt(probes: [Probe]) -> Text {
  last = probes.last() else panic("the player has probed")
  feeling = match last.felt {
    :bean => "Clink! The bean is at {number(last.spot)}. Keep a straight face."
    :bump => "A bump! The bean is right beside {number(last.spot)}."
    :crumbs => "Only crumbs at {number(last.spot)}, and on either side."
  }

  deduction = if last.felt != :bean and cake.located(probes) is some(bean) {
    " So the bean must be at {number(bean)}."
  } else {
    ""
  }

  spots = board.row("spot", none, spot => "{number(spot)}")
  "{feeling}{deduction}\n{spots}\n{board.bean_row(probes, none)}"
}

// How far each guest trusts the player's cuts.
fn trust_line(guests: Guests, verb: Str, trust: fn(Seat) -> Trust) -> Text {
  [first, second] = rival_seats
  "{name(guests, first)} {verb} your cuts {trust(first)}%, "
    + "and {name(guests, second)} {trust(second)}%."
}

pub fn trust_before_cut(scene: Scene) -> Text {
  require scene.cutter == player

  trust_line(scene.guests, "trusts", seat => scene.trust[seat])
}

// Returns none unless the player cut the cake that was just served, and it moved someone's trust.
pub fn trust_moved(party: Party, served: Round) -> Text? {
  if served.scene.cutter != player { return none }
  if rival_seats.all(seat => party.trust(seat, player) == served.scene.trust[seat]) { return none }
  trust_line(party.guests, "now trusts", seat => party.trust(seat, player))
}

pub fn draw_cut(scene: Scene, probes: [Probe], cut: Cut) -> Text {
  text = "\n{board.strip(scene, probes, cut)}\n\n{board.slices(scene, probes, cut)}\n"
  suspects = reading.suspicious_slices(scene.appetite(scene.cutter), cut)
  if suspects.is_empty() { return text }

  cutter = called(scene.guests, scene.cutter)
  thought = if scene.cutter == player { "The others will notice." } else { "Why cut so?" }
  poor = board.letters(suspects, "or")
  "{text}\nWithout the bean, {poor} would be a poor slice for {cutter}. {thought}"
}

pub fn picked(scene: Scene, seat: Seat, slice: Slice) -> Text {
  taking = does(scene.guests, seat, "take")
  "{taking} {if seat == scene.cutter { "what's left, " } else { "" }}{slice.letter}."
}

pub fn crowning(party: Party, served: Round) -> Text {
  var rows: List<List<Text>> = [["", "slice", "toppings", "crown", "score so far"]]
  for seat in seats {
    rows.push([
      name(party.guests, seat),
      served.slice_of(seat).letter,
      "{served.topping_points(seat)}",
      if seat == served.crowned() { "{crown_points}" } else { "-" },
      "{party.score(seat)}",
    ])
  }

  (spot, slice) = (number(served.cake.bean), served.bean_slice().letter)
  """

    Everyone bites. The bean is at {spot}, in slice {slice}.
    \\^^^/  {does(party.guests, served.crowned(), "wear")} the crown!

    {board.indented_table(rows, [:left, :left, :right, :right, :right])}
    """
}
