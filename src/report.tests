import ./plain
import ./rules_file
import ./samples { drawn }

test "a report, worked by hand" {
  farm = rules_file.parse("other 0 fallow\ncrop 1 rice 50%\ncrop 2 cotton 1200\nwarning 9 pest")
  original = drawn("1111 0009")
  var changes = audit.Audit()
  changes.compare(original.cells, drawn("0011 1009").cells)
  shrunk = Shrunk {
    file: List.filled(20, 0),
    tallies: changes.tallies(plain.areas_of(original)),
    zone_tallies: [],
    merge_count: 2,
    swept_count: 0,
    unmerged_size: 1500,
  }

  expect format(farm, shrunk) == """
    bytes: 20 (1,500 with no merges)
    merges: 2
    cells changed: 3 of 8

    class   before  lost  gained  after  drift  allowed
    fallow       3     1       2      4     +1      any
    rice         4     2       1      3     -1        2
    cotton       0     0       0      0      0    1,200
    pest         1     0       0      1      0   locked

    """
}

test "the sweep's count has commas too" {
  shrunk = Shrunk {
    file: [],
    tallies: [],
    zone_tallies: [],
    merge_count: 41_200,
    swept_count: 30_150,
    unmerged_size: 0,
  }

  expect format(rules_file.parse("sweep 2"), shrunk).lines()[1]
    == "merges: 41,200 (30,150 by the sweep)"
}

test "a piece's line" {
  frame = piece.Frame { left: 40, top: 1000, right: 1240, bottom: 1800 }
  expect format_piece(3, Piece { frame, file: List.filled(21_500, 0) })
    == "zone 3: 1,200 by 800 cells at column 40 and row 1,000 in 21,500 bytes\n"
}
