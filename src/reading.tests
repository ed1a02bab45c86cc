import ./cake { Toppings }
import ./fixtures { sliver, thirds }
import ./tastes { Tastes }

const plain: Appetite = [1; spot_count]

fn chances(belief: Belief, cut: Cut) -> List<Int> {
  Slice.all.map(slice => belief.percent(cut, slice))
}

test "an even cut says nothing" {
  expect suspicious_slices(plain, thirds).is_empty()
  expect chances(read_cut(plain, thirds, 90), thirds) == [33, 33, 33]
}

test "a sliver draws as much belief as the reader has trust" {
  expect suspicious_slices(plain, sliver) == [:a]
  expect chances(read_cut(plain, sliver, 0), sliver) == [6, 44, 50]
  expect chances(read_cut(plain, sliver, 45), sliver) == [41, 28, 31]
  expect chances(read_cut(plain, sliver, 90), sliver) == [76, 11, 13]
}

test "two slivers share the suspicion" {
  cut = Cut { a: 0, b: 1, c: 2 }
  expect suspicious_slices(plain, cut) == [:a, :b]
  expect chances(read_cut(plain, cut, 90), cut) == [46, 46, 9]
}

test "a slice that the cutter dislikes is only suspicious if it's narrow too" {
  picky: Appetite = ring.per_spot(spot => if spot < 6 { 0 } else { 2 })
  expect suspicious_slices(picky, thirds).is_empty()
  expect chances(read_cut(picky, thirds, 90), thirds) == [60, 20, 20]
  expect suspicious_slices(picky, Cut { a: 0, b: 5, c: 12 }) == [:a]
}

test "a cutter who likes nothing is read by width alone" {
  expect read_cut([0; spot_count], thirds, 90) == Belief.blank()
  expect chances(read_cut([0; spot_count], sliver, 90), sliver) == [76, 11, 13]
}

// "Reading a cut" in NOTES.md, worked out in floats. This returns each spot's chance.
fn plain_reading(cutter: Appetite, cut: Cut, trust: Trust) -> List<F64> {
  var worths = [0.0; 3]
  for spot in ring.all_spots {
    worths[Int(cut.slice_at(spot))] += F64(cutter[spot]) + 5.0 / 3.0
  }

  even_share = (worths[0] + worths[1] + worths[2]) / 3.0
  lacks = worths.map(points => max(1.0 - points / even_share, 0.0))
  drawn = lacks.map(lack => F64(trust) / 100.0 * lack / max(lacks.sum(), 1.0))
  ring.all_spots.map(spot => {
    slice = cut.slice_at(spot)
    drawn[Int(slice)] / F64(cut.width(slice)) + (1.0 - drawn.sum()) / 18.0
  })
}

test "every cut is read as the rule says" (tastes: Tastes, toppings: Toppings, trust: Trust) {
  cutter = tastes.appetite(toppings)
  for cut in ring.all_cuts() {
    reading = read_cut(cutter, cut, trust)
    for spot, chance in plain_reading(cutter, cut, trust) {
      // Rounding takes under two from each weight, and so under 0.2% from their total.
      expect (F64(reading.weights[spot]) / F64(reading.total()) - chance).abs() < 0.002
    }
  }
}

test "a guest's own knife overrules the cut" {
  belief = read_cut(plain, sliver, 90).given([Probe { spot: 0, felt: :crumbs }])
  expect chances(belief, sliver) == [0, 47, 53]
}

test "the poorest slice never looks less likely than its width makes it" (
  cutter: Appetite,
  cut: Cut,
  trust: Trust,
) {
  if Slice.all.filter(slice => shortfall(cutter, cut, slice) > 0) is [poorest] {
    expect read_cut(cutter, cut, trust).percent(cut, poorest)
      >= Belief.blank().percent(cut, poorest)
  }
}

test "trust follows what a suspicious cut turned out to hold" {
  expect trust_after(60, plain, sliver, 0) == 75
  expect trust_after(60, plain, sliver, 5) == 30
  expect trust_after(60, plain, thirds, 5) == 60
}

test "trust stays in its range at either end" {
  expect trust_after(each(89, 90), plain, sliver, 0) == 90
  expect trust_after(each(0, 1), plain, sliver, 5) == 0
  expect trust_after(0, plain, sliver, 0) == 45
}

test "a slice with exactly half of an even share isn't suspicious" {
  expect suspicious_slices(plain, Cut { a: 0, b: 3, c: 9 }).is_empty()
  expect suspicious_slices(plain, Cut { a: 0, b: 2, c: 9 }) == [:a]
}
