// A forecast, as the player reads it.
import ./board { name }
import ./forecast { Forecast }
import ./fraction { Fraction }
import ./ring { Slice }

fn percent(chance: Fraction) -> Text {
  require 0 <= chance.part <= chance.whole and chance.whole > 0

  // Only the impossible is 0%, and only the certain is 100%.
  claim (result == "0%") == (chance.part == 0)
  claim (result == "100%") == (chance.part == chance.whole)

  match chance.rounded(100) {
    0 if chance.part > 0 => "<1%"
    100 if chance.part < chance.whole => ">99%"
    number => "{number}%"
  }
}

pub fn points(expected: Fraction) -> Text {
  tenths = expected.rounded(10)
  "{tenths / 10}.{tenths % 10}"
}

pub fn report(forecast: Forecast) -> Text {
  var rows: List<List<Text>> = [["chance of getting"]]
  for slice in Slice.all { rows[0].push(slice.letter) }
  for seat in forecast.scene.order() {
    chances = Slice.all.map(slice => percent(forecast.chance_of_slice(seat, slice)))
    rows.push([name(forecast.scene.guests, seat)] + chances)
  }

  var text = "\n{board.indented_table(rows, [:left, :right, :right, :right])}\n"
  text.add("You can expect {points(forecast.points())} points. ")
  text.add("Your chance of the crown is {percent(forecast.chance_of_crown())}.\n")
  if forecast.chance_of_fooling() is some(chance) {
    text.add("The chance that they'll feel fooled is {percent(chance)}.\n")
  }

  text
}

pub fn best_so_far(best: Forecast) -> Text {
  "Your best so far is {board.starts(best.cut)}, with {points(best.points())} points to expect."
}
