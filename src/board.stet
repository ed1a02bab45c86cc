// Draws a cake as text. The ring is unrolled into a strip, with a column for each spot.
import unicode
import ./belief { Belief }
import ./cake { Probe }
import ./guests { Guests, Seat, seats }
import ./ring { Cut, Slice, Spot }
import ./scene { Scene }

pub fn name(guests: Guests, seat: Seat) -> Text { guests.character(seat)?.title else "You" }

pub fn number(spot: Spot) -> Int { spot + 1 }

pub fn span(cut: Cut, slice: Slice) -> Text {
  (first, last) = (number(cut.start(slice)), number(cut.end(slice)))
  if first == last { "{first}" } else { "{first}-{last}" }
}

// A cut as the player would type it, such as "3 5 14".
pub fn starts(cut: Cut) -> Text {
  Slice.all.map(slice => "{number(cut.start(slice))}").join(" ")
}

// The strip, with each guest's points for each spot, and what the player's probes leave possible.
pub fn strip(scene: Scene, probes: [Probe], cut: Cut?) -> Text {
  var rows = List<Text>()
  if cut is some(made) {
    rows.push(row("slice", cut, spot => made.slice_at(spot).letter))
  }

  rows.push(row("spot", cut, spot => "{number(spot)}"))
  rows.push(row("topping", cut, spot => scene.toppings[spot].symbol))
  for seat in seats {
    rows.push(row(name(scene.guests, seat), cut, spot => "{scene.appetite(seat)[spot]}"))
  }

  if not probes.is_empty() { rows.push(bean_row(probes, cut)) }
  rows.join("\n")
}

pub fn bean_row(probes: [Probe], cut: Cut?) -> Text {
  mark = if cake.located(probes) is none { "?" } else { "!" }
  row("bean", cut, spot => if cake.allows(probes, spot) { mark } else { "." })
}

pub fn row(label: Str, cut: Cut?, cell: fn(Spot) -> Text) -> Text {
  var line = "  {label.pad_end(8)}"
  for spot in ring.all_spots {
    starts_slice = cut is some(made) and made.start(made.slice_at(spot)) == spot
    line.add(if starts_slice { "|" } else { " " })
    line.add(cell(spot).pad_start(2))
  }

  line
}

// Each slice's toppings as points for each guest, and its chance of the bean by the probes alone.
pub fn slices(scene: Scene, probes: [Probe], cut: Cut) -> Text {
  known = Belief.blank().given(probes)
  var rows: List<List<Text>> = [["slice", "spots"]]
  for seat in seats { rows[0].push(name(scene.guests, seat)) }
  rows[0].push("bean, by your probes")

  for slice in Slice.all {
    var cells: List<Text> = [slice.letter, span(cut, slice)]
    for seat in seats { cells.push("{scene.topping_points(seat, cut, slice)}") }
    cells.push("{known.percent(cut, slice)}%")
    rows.push(cells)
  }

  indented_table(rows, [:left, :left, :right, :right, :right, :right])
}

pub fn indented_table(rows: [List<Text>], alignments: [unicode.Align]) -> Text {
  unicode.format_table(rows, alignments).lines().map(line => "  {line}").join("\n")
}

// Joins words as in "A, B or C".
pub fn listed(words: [Text], conjunction: Str) -> Text {
  if words.size <= 1 { return words.join("") }
  "{words[..words.size - 1].join(", ")} {conjunction} {words[words.size - 1]}"
}

pub fn letters(slices: [Slice], conjunction: Str) -> Text {
  listed(slices.map(slice => "{slice.letter}"), conjunction)
}
