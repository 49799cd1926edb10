test "the text form, with comments" {
  expect parse("P2\n# a district\n3 2 # cells\r\n9\n1 1 2\n9 0 2\n")
    == Grid { width: 3, height: 2, cells: [1, 1, 2, 9, 0, 2] }
}

test "binary cells may look like blanks and comments" {
  expect parse("P5 3 1 255\n\n# ").cells == [10, 35, 32]
}

test "what's written reads back" (first: u8, others: List<u8>) {
  row = [first] + others
  grid = Grid { width: row.size, height: 2, cells: row + row.reversed() }
  expect parse(format(grid)) == grid
}

test "so does the text form, whatever follows its numbers" (first: u8, others: List<u8>) {
  row = [first] + others
  grid = Grid { width: row.size, height: 2, cells: row + row.reversed() }
  words: List<Text> = ["P2", "{row.size}", "2", "255"]
  gap = each(" ", "\r\n", "\t# 7\n", "#\r")
  expect parse((words + grid.cells.map(cell => "{cell}")).join(gap) + gap) == grid
}

test "each kind of bad file is refused" {
  expect parse("") fails :not_pgm
  expect parse("P6 1 1 255\nabc") fails :not_pgm
  expect parse("P2 1 -1 9 0") fails :bad_number
  expect parse("P2 1 1 9 x") fails :bad_number
  expect parse("P2 0 1 9") fails :no_cells
  expect parse("P5 1 1 65535\nab") fails :bad_maximum
  expect parse("P2 1 1 9 10\n") fails :above_maximum
  expect parse("P2 1 1 255 256") fails :above_maximum
  expect parse("P5 2 2") fails :cut_short
  expect parse("P5 2 2 255\nabc") fails :cut_short
  expect parse("P5 99999999999 99999999999 255\nabc") fails :cut_short
  expect parse("P2 1 1 9 1") fails :unended
  expect parse("P5 2 2 255\nabcde") fails :too_long
}
