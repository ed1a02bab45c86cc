// An exact chance or average, and how it's rounded for the player.

pub data Fraction { part: Int, whole: Int }

// Whether a chance left room for what came about: it wasn't nothing if the thing happened, nor a
// certainty if it didn't.
pub spec fn Fraction.admits(self, happened: Bool) -> Bool {
  if happened { @part > 0 } else { @part < @whole }
}

// How many `parts`-ths the fraction comes to, with halves rounded up.
pub fn Fraction.rounded(self, parts: Int) -> Int {
  require @part >= 0 and @whole > 0

  (2 * parts * @part + @whole) / (2 * @whole)
}
