fn of(part: Int, whole: Int) -> Fraction { Fraction { part, whole } }

test percent {
  of(0, 1000)                => "0%"
  of(1, 15_000_000)          => "<1%"
  of(499, 100_000)           => "<1%"
  of(5, 1000)                => "1%"
  of(1, 8)                   => "13%"
  of(99_499, 100_000)        => "99%"
  of(995, 1000)              => ">99%"
  of(14_999_999, 15_000_000) => ">99%"
  of(1000, 1000)             => "100%"
}

test points {
  of(0, 7)       => "0.0"
  of(1, 20)      => "0.1"
  of(49, 4)      => "12.3"
  of(9949, 1000) => "9.9"
  of(995, 100)   => "10.0"
}
