// Why a line that's read as one word had nothing else in it.
part of answers

proof fn only_word_was_typed(word: [u8], line: [u8]) {
  require line.utf8_lossy().bytes.lower_ascii().replace(",", " ").word_list() == [word]
  require every byte in word { byte < 128 }
  claim is_only_word(word, line)

  spec text = line.utf8_lossy().bytes
  spec spaced = text.lower_ascii().replace(",", " ")
  one_word(spaced, word)
  ascii_was_not_repaired(line)
}

// A text that splits into one word has only spaces around that word.
proof fn one_word(text: [u8], word: [u8]) {
  require text.word_list() == [word]

  spec start = text.word_start(0)
  claim start + word.size <= text.size
  claim every at, byte in text {
    if start <= at < start + word.size {
      byte == word[at - start] and not byte.is_space()
    } else {
      byte.is_space()
    }
  }
}

// What stands in for a byte that isn't UTF-8 is never ASCII.
proof fn ascii_was_not_repaired(line: [u8]) {
  require every byte in line.utf8_lossy().bytes { byte < 128 }
  claim line.utf8_lossy().bytes == line

  if line.size > 0 {
    utf8_lossy_step(line)
    ascii_was_not_repaired(line[utf8_first_size(line)..])
  }
}
