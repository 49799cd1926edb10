// Why a number that ends before the text does is read the same whatever follows.
part of pgm

spec fn blanks_end(text: [u8], at: Int, was_in_comment: Bool) -> Int {
  require 0 <= at <= text.size
  decreases text.size - at
  claim at <= result <= text.size

  if at == text.size { return at }
  is_in_comment = text[at] == '#' or (was_in_comment and not line_ends.has(text[at]))
  if is_in_comment or text[at].is_space() { blanks_end(text, at + 1, is_in_comment) } else { at }
}

// The next number, and where it ends.
spec fn number_at(text: [u8], at: Int) -> (Int, Int) fails Invalid {
  require 0 <= at
  claim if succeeds { at <= result.1 <= text.size }

  if at > text.size { fail :cut_short }
  start = blanks_end(text, at, false)
  if start == text.size { fail :cut_short }
  end = text.skip(start, digits)
  number = text[start..end].parse_digits(10) else fail :bad_number
  (Size.of(number) else fail :bad_number, end)
}

proof fn blanks_ignore_the_rest(start: [u8], file: [u8], at: Int, was_in_comment: Bool) {
  require start.is_prefix_of(file), 0 <= at <= start.size
  decreases start.size - at
  claim if blanks_end(start, at, was_in_comment) < start.size {
    blanks_end(file, at, was_in_comment) == blanks_end(start, at, was_in_comment)
  }

  if at < start.size {
    blanks_ignore_the_rest(start, file, at + 1, false)
    blanks_ignore_the_rest(start, file, at + 1, true)
  }
}

proof fn number_ignores_the_rest(start: [u8], file: [u8], at: Int) {
  require start.is_prefix_of(file), 0 <= at
  claim if number_at(start, at) returns (number, end) and end < start.size {
    number_at(file, at) == (number, end)
  }

  if number_at(start, at) returns (_, end) and end < start.size {
    blanks_ignore_the_rest(start, file, at, false)
  }
}

// The numbers from here on, apart from one that runs to the end of the text.
spec fn ended_numbers(text: [u8], at: Int) -> List<Class> {
  require 0 <= at
  decreases text.size - at

  (number, end) = number_at(text, at) catch _ { return [] }
  class = u8.of(number) else return []
  if end < text.size { [class] + ended_numbers(text, end) } else { [] }
}

proof fn numbers_ignore_the_rest(start: [u8], file: [u8], at: Int) {
  require start.is_prefix_of(file), 0 <= at
  decreases start.size - at
  claim ended_numbers(start, at).is_prefix_of(ended_numbers(file, at))

  if number_at(start, at) returns (_, end) and end < start.size {
    number_ignores_the_rest(start, file, at)
    numbers_ignore_the_rest(start, file, end)
  }
}
