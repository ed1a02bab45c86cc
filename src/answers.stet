// Reads what the player types.
part proofs/answers

import ./ring { Cut, Slice, Spot }

// The words of a line, in lower case. Commas count as spaces.
pub fn words(line: [u8]) -> List<Text> {
  // A line is only read as one plain word if that word is all that was typed.
  claim if result is [word] and word.is_ascii() { is_only_word(word, line) } by {
    if result is [only] and only.is_ascii() { only_word_was_typed(only, line) }
  }

  line.utf8_lossy().lower_ascii().replace(",", " ").words().map(word => "{word}")
}

// Whether the line is this word, in either case, with nothing but spaces and commas around it.
pub spec fn is_only_word(word: [u8], line: [u8]) -> Bool {
  any start in 0..=line.size - word.size { stands_alone(word, line, start) }
}

spec fn stands_alone(word: [u8], line: [u8], start: Int) -> Bool {
  every at, byte in line {
    if start <= at < start + word.size {
      byte.lower_ascii() == word[at - start]
    } else {
      byte.is_space() or byte == ','
    }
  }
}

// A word that asks the game to do something. `q` is next to `a`, so it may be a slip, and only
// `quit` quits.
pub type Command = quit | q | help | think | best | serve

pub fn command(typed: [Text]) -> Command? {
  match typed {
    ["quit"] => :quit
    ["q"] => :q
    ["help" | "h" | "?"] => :help
    ["think" | "t"] => :think
    ["best"] => :best
    ["serve" | "s"] => :serve
    else => none
  }
}

fn numbered_spot(word: Str) -> Spot? {
  number = try word.to_int()
  if 1 <= number <= ring.spot_count { number - 1 } else { none }
}

pub fn spot(typed: [Text]) -> Spot? {
  [word] = typed else return none
  numbered_spot(word)
}

pub fn cut(typed: [Text]) -> Cut? {
  var starts = List<Spot>()
  for word in typed { starts.push(try numbered_spot(word)) }
  Cut.starting_at(starts)
}

pub fn slice(typed: [Text]) -> Slice? {
  [word] = typed else return none
  Slice.from_name(word)
}

expect command(words(each("think", " T,"))) == :think
expect command(words(each("", "b", "best 1", "s s"))) is none
expect spot(words(" 18\r")) == 17

expect spot(words(each("", "0", "19", "-9223372036854775808", "99999999999999999999", "1 2")))
  is none

expect cut(words("13, 1,7")) == Cut { a: 0, b: 6, c: 12 }
expect cut(words(each("", "1 7", "1 7 7", "1 7 19", "1 7 13 15", "1 7 13 x"))) is none
expect slice(words(each("b", " B "))) == :b
expect slice(words(each("", "d", "a b", "2"))) is none
expect words([0xff, ' ', 'Q']).size == 2
