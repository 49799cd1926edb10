test "the text form may have comments" {
  expect parse("P2\n# a district\n3 2 # cells\r\n9\n1 1 2\n9 0 2\n")
    == Grid { width: 3, height: 2, cells: [1, 1, 2, 9, 0, 2] }
}

test "binary cells may look like blanks and comments" {
  expect parse("P5 3 1 255\n\n# ").cells == [10, 35, 32]
}

test "what's written reads back" (first: u8, others: List<u8>) {
  row = [first] + others
  grid = Grid { width: row.size, height: 2, cells: row + row.reversed() }
  expect parse(format(grid)) == grid
}

test "the text form reads back, whatever follows its numbers" (first: u8, others: List<u8>) {
  row = [first] + others
  grid = Grid { width: row.size, height: 2, cells: row + row.reversed() }
  words: List<Text> = ["P2", "{row.size}", "2", "255"]
  gap = each(" ", "\r\n", "\t# 7\n", "#\r")
  expect parse((words + grid.cells.map(cell => "{cell}")).join(gap) + gap) == grid
}

test "each kind of bad file is refused" {
  expect parse("") fails :not_pgm
  expect parse("P6 1 1 255\nabc") fails :not_pgm
  expect parse("P2 1 -1 9 0") fails :bad_number
  expect parse("P2 1 1 9 x") fails :bad_number
  expect parse("P2 0 1 9") fails :no_cells
  expect parse("P5 1 1 65535\nab") fails :bad_maximum
  expect parse("P2 1 1 9 10\n") fails :above_maximum
  expect parse("P2 1 1 255 256") fails :above_maximum
  expect parse("P5 2 2") fails :cut_short
  expect parse("P5 2 2 255\nabc") fails :cut_short
  expect parse("P5 99999999999 99999999999 255\nabc") fails :cut_short
  expect parse("P2 1 1 9 1") fails :unended
  expect parse("P5 2 2 255\nabcde") fails :too_long
}

// Drops the comments, and splits what's left at its blanks.
fn words_of(text: [u8]) -> List<List<u8>> {
  lines = text.replace("\r", "\n").split('\n').map(line => copy line.cut('#').0)
  lines.join(" ").words().map(word => copy word)
}

fn expect_words(text: [u8], form: Str, numbers: [Int]) {
  words = words_of(text)
  expect words[0] == form.bytes
  expect words[1..].map(word => word.parse_digits(10).map(n => Int(n))) == numbers.map(n => some(n))
}

test "whatever byte is lost, changed or added, what's read is just the file's words" {
  good = each("P2 2 1 99 1 12\n", "P2#\n1\t2\r9 3#4\n5 ", "P5 2 1 99\n12").bytes
  for at in 0..good.size {
    for new in ["", " ", "\n", "#", "0", "1", "x", "+"] {
      for rest in [good[at..], good[at + 1..]] {
        expect_read_by_words(concat([good[..at], new, rest]))
      }
    }
  }
}

fn expect_read_by_words(file: [u8]) {
  grid = parse(file) catch _ { return }
  header = parse_header(file)
  numbers: List<Int> = [grid.width, grid.height, header.maximum]
  if header.is_binary {
    expect_words(file[..file.size - grid.cells.size], "P5", numbers)
  } else {
    expect_words(file, "P2", numbers + grid.cells.map(cell => Int(cell)))
  }
}
