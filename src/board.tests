import ./fixtures { scene_with }

const wrapping = Cut { a: 2, b: 3, c: 11 }
const probes = [Probe { spot: 0, felt: :crumbs }, Probe { spot: 5, felt: :crumbs }]

expect letters([:b], "or") == "B"
expect letters([:a, :c], "and") == "A and C"
expect letters(Slice.all, "or") == "A, B or C"

test "a cut cake shows its slices, the points and where the bean may be" {
  expect strip(scene_with(1), probes, wrapping) == """
      slice     C  C| A| B  B  B  B  B  B  B  B| C  C  C  C  C  C  C
      spot      1  2| 3| 4  5  6  7  8  9 10 11|12 13 14 15 16 17 18
      topping   @  @| @| %  %  *  *  *  ~  ~  @| @  %  %  *  *  ~  ~
      You       0  0| 0| 3  3  2  2  2  1  1  0| 0  3  3  2  2  1  1
      Odile     1  1| 1| 0  0  3  3  3  2  2  1| 1  0  0  3  3  2  2
      Marta     2  2| 2| 1  1  0  0  0  3  3  2| 2  1  1  0  0  3  3
      bean      .  .| ?| ?  .  .  .  ?  ?  ?  ?| ?  ?  ?  ?  ?  ?  .
    """
}

test "a bean that's been found is marked" {
  expect bean_row([Probe { spot: 1, felt: :bean }], none)
    == "  bean      .  !  .  .  .  .  .  .  .  .  .  .  .  .  .  .  .  ."
}

test "the table of slices adds up the strip" {
  expect slices(scene_with(1), probes, wrapping) == """
      slice  spots  You  Odile  Marta  bean, by your probes
      A      3        0      1      2                    8%
      B      4-11    14     14     10                   42%
      C      12-2    12     13     14                   50%
    """
}
