expect Cut.starting_at([12, 0, 6]) == Cut { a: 0, b: 6, c: 12 }
expect Cut.starting_at([3, 3, 6]) is none
expect Cut.starting_at([3, 6]) is none
expect Cut.starting_at([1, 3, 6, 9]) is none

test "the last slice wraps round the ring" {
  cut = Cut { a: 2, b: 3, c: 15 }
  expect all_spots.map(spot => cut.slice_at(spot).letter).join("") == "CCABBBBBBBBBBBBCCC"
  expect Slice.all.map(slice => cut.width(slice)) == [1, 12, 5]
  expect Slice.all.map(slice => cut.end(slice)) == [2, 14, 1]
}

test "there are 18 choose 3 cuts, and each slice has as many spots as it is wide" {
  expect Set.of(all_cuts()).size == 816
  for cut in all_cuts() {
    for slice in Slice.all { expect cut.total(slice, [1; spot_count]) == cut.width(slice) }
  }
}
