// The shape of the cake: a ring of spots, and the ways to cut it into three slices.

pub const spot_count = 18

// Spots count from 0 here. The player sees them numbered from 1.
pub type Spot = Int where 0 <= it < spot_count

pub const all_spots: List<Spot> = List.filled_by(spot_count, index => Spot(index))

pub fn per_spot<T: Plain>(value_at: fn(Spot) -> T) -> [T; spot_count] {
  var values = [value_at(0); spot_count]
  for spot in 1..spot_count { values[spot] = value_at(spot) }
  values
}

pub fn clockwise(spot: Spot, steps: Int) -> Spot { (spot + steps).floor_mod(spot_count) }

pub table Slice | letter: Str {
  a             | "A"
  b             | "B"
  c             | "C"
}

pub fn per_slice<T: Plain>(value_at: fn(Slice) -> T) -> [T; 3] {
  [value_at(:a), value_at(:b), value_at(:c)]
}

// The first spot of each slice. A slice runs up to the next one's start, so slice C may wrap round.
pub data Cut { a: Spot, b: Spot, c: Spot } where a < b < c

// Returns the cut whose slices start at these spots, or none unless they're three different ones.
pub fn Cut.starting_at(starts: [Spot]) -> Cut? {
  [a, b, c] = starts.sorted() else return none
  if a < b < c { Cut { a, b, c } } else { none }
}

pub fn all_cuts() -> List<Cut> {
  var cuts = List<Cut>()
  for a in 0..spot_count {
    for b in a + 1..spot_count {
      for c in b + 1..spot_count { cuts.push(Cut { a, b, c }) }
    }
  }

  cuts
}

pub fn Cut.start(self, slice: Slice) -> Spot {
  claim result == [@a, @b, @c][Int(slice)]

  match slice {
    :a => @a
    :b => @b
    :c => @c
  }
}

pub fn Cut.width(self, slice: Slice) -> Int {
  claim 1 <= result <= spot_count - 2

  // A slice stops where the next one starts.
  claim (@start(slice) + result) % spot_count == [@b, @c, @a][Int(slice)]

  match slice {
    :a => @b - @a
    :b => @c - @b
    :c => spot_count - @c + @a
  }
}

pub fn Cut.end(self, slice: Slice) -> Spot { clockwise(@start(slice), @width(slice) - 1) }

// Whether the spot is on the arc that runs clockwise from the slice's start, for its width.
pub spec fn covers(cut: Cut, slice: Slice, spot: Spot) -> Bool {
  (spot - cut.start(slice)).floor_mod(spot_count) < cut.width(slice)
}

pub fn Cut.slice_at(self, spot: Spot) -> Slice {
  // Every spot is in one slice, and in no other.
  claim every slice: Slice { covers(self, slice, spot) == (slice == result) }

  if @a <= spot < @b { :a } else if @b <= spot < @c { :b } else { :c }
}

// Adds up the amounts of the spots in a slice.
pub fn Cut.total(self, slice: Slice, amounts: [u16; spot_count]) -> Int {
  claim result == range_list(0, spot_count).sum(spot => {
    if covers(self, slice, spot) { Int(amounts[spot]) } else { 0 }
  })

  var total = 0
  for spot in 0..spot_count {
    if @slice_at(spot) == slice { total += amounts[spot] }
  }

  total
}

// Each slice's total, counting only the chosen spots.
pub fn Cut.totals_among(self, chosen: [Bool; spot_count], amounts: [u16; spot_count]) -> [Int; 3] {
  claim every slice: Slice {
    result[Int(slice)] == range_list(0, spot_count).sum(spot => {
      if covers(self, slice, spot) and chosen[spot] { Int(amounts[spot]) } else { 0 }
    })
  }

  var totals = [0; 3]
  for spot in 0..spot_count {
    if chosen[spot] { totals[Int(@slice_at(spot))] += amounts[spot] }
  }

  totals
}

// Cutting loses no crumb, and counts none twice.
pub proof fn slices_add_up(cut: Cut, amounts: [u16; spot_count]) {
  claim cut.width(:a) + cut.width(:b) + cut.width(:c) == spot_count
  claim cut.total(:a, amounts) + cut.total(:b, amounts) + cut.total(:c, amounts) == amounts.sum()
}
