// These tests run the real main on a simulated machine. Each command has a section, and the last is
// for the PGM files that several of them read.
import crc
import server/scenarios { CommandResult, read_file_bytes, run_command, write_file }
import ./packer
import ./samples { drawn, rules_text }

fn with_tool(scene: fn()) { scenarios.run(main, autostart: false, scene) }

fn refused(exit_code: u8, message: Str) -> CommandResult {
  CommandResult { exit_code, stderr: "cropmap: {message}\n" }
}

// Writes the files "map" and "rules", the same map packed as "map.crop", and any "zones".
fn write_inputs(picture: Str, rule_lines: Str = "", zones: Grid? = none) {
  write_file("map", pgm.format(drawn(picture)))
  write_file("rules", rules_text(rule_lines))
  write_file("map.crop", packer.encode(drawn(picture)))
  if zones is some(zoning) { write_file("zones", pgm.format(zoning)) }
}

// Two zones, and what shrink makes of the map `blocks` in them. The tests of cut start from that.
const two_blocks = """
  1111111111111111 1111111111111111 1111111122222222 1111111122222222
  1111111112222222 1111111112222222 1111111111222222 1111111111222222
  """

const shrunk_blocks = """
  2222211111111111 2222211111111111 2222211111111111 2222211111112111
  1111111111111111 1111111171111111 1111111111111133 1111111111111133
  """

const blocks = """
  2222211111111111 2222211111111111 2222211111111111 2222211111112111
  1111111111111111 1121111171111111 1111111111111133 1111111111111133
  """

// ---- shrink ----

const village = "1111122222 1211122122 1111122222 1119122222 1111122212 1211122222"
const cleaned = "1111122222 1111122222 1111122222 1119122222 1111122222 1111122222"

const village_classes = "crop 1 rice 1; crop 2 cotton 5%; warning 9 pest"

test "shrink absorbs the specks, keeps the warning, and reports" with scenarios {
  with_tool(() => {
    write_inputs(village, "{village_classes}; allow rice -> cotton; allow cotton -> rice")
    budget = packer.encode(drawn(cleaned)).size
    stdout = """
      bytes: {budget} ({packer.encode(drawn(village)).size} with no merges)
      merges: 4
      cells changed: 4 of 60

      class   before  lost  gained  after  drift  allowed
      rice        29     2       2     29      0        1
      cotton      30     2       2     30      0        1
      pest         1     0       0      1      0   locked

      """
    expect run_command("shrink map --rules rules --budget {budget} -o out")
      == CommandResult { stdout }
    expect run_command("unpack out -o back") == CommandResult {}
    expect read_file_bytes("back") == pgm.format(drawn(cleaned))
  })
}

test "shrink says when no permitted merge remains, and leaves the output alone" with scenarios {
  with_tool(() => {
    write_inputs(village, village_classes)
    write_file("out", "yesterday")
    size = packer.encode(drawn(village)).size
    expect run_command("shrink map --rules rules --budget 20 -o out") == refused(
      1,
      "no permitted merge remains, and the map needs {size} bytes, over the budget of 20",
    )
    expect scenarios.read_file("out") == "yesterday"
  })
}

test "shrink says what's wrong with its inputs" with scenarios {
  with_tool(() => {
    command = "shrink map --rules rules --budget 99 -o"
    write_inputs(village, "{village_classes}; allow pest -> rice")
    expect run_command("{command} out")
      == refused(2, "rules: line 4: pest is a warning, and warnings are never added or removed")
    write_file("rules", [u8(255)])
    expect run_command("{command} out") == refused(2, "rules: it isn't UTF-8 text")
    write_file("rules", "other 1 rice\nother 2 cotton")
    expect run_command("{command} out")
      == refused(2, "map: it has class 9, which the rules don't list")
    write_file("map", "P5 9 9 255\n")
    expect run_command("{command} out") == refused(2, "map: it's cut short")
    write_file("map", "P5 2 1 97\nab")
    expect run_command("{command} out")
      == refused(2, "map: a cell is above the file's maximum value")
    write_file("map", "P5 2 1 255\nabc")
    expect run_command("{command} out")
      == refused(2, "map: it has more cells than its width and height allow")
    for input in ["map", "rules"] {
      expect run_command("{command} {input}")
        == refused(2, "{input}: the output would overwrite an input")
    }

    expect run_command("shrink map --rules rules --budget=-1 -o out").exit_code == 2
    expect read_file_bytes("out") is none
  })
}

const hamlet = "1111122222 1211122122 1111122222 1117122222 1211122212 1111122222"
const hamlet_crops = "crop 1 rice 1; crop 2 cotton 6.66%"

const hamlet_rules: Text =
  "{hamlet_crops}; warning 7 pest; allow rice -> cotton; allow cotton -> rice; speck 8"

test "shrink rounds a percent with decimal places down to whole cells" with scenarios {
  with_tool(() => {
    write_inputs(hamlet, hamlet_rules)
    stdout = """
      bytes: 22 (25 with no merges)
      merges: 4
      cells changed: 4 of 60

      class   before  lost  gained  after  drift  allowed
      rice        29     2       2     29      0        1
      cotton      30     2       2     30      0        1
      pest         1     0       0      1      0   locked

      """
    expect run_command("shrink map --rules rules --budget 22 -o out") == CommandResult { stdout }
  })
}

test "a shrink that fails writes nothing, and leaves its inputs as they were" with scenarios {
  with_tool(() => {
    warning = "rules: line 7: pest is a warning, and warnings are never added or removed"
    cases: List<(Text, Text, CommandResult)> = [
      (hamlet_crops, "out", refused(2, "map: it has class 7, which the rules don't list")),
      ("{hamlet_rules}; allow rice -> pest", "out", refused(2, warning)),
      (hamlet_rules, "./rules", refused(2, "./rules: the output would overwrite an input")),
      (hamlet_rules, "no/out", refused(3, "no/out: no such file or folder")),
    ]
    for (farm, out, refusal) in cases {
      write_inputs(hamlet, farm)
      expect run_command("shrink map --rules rules --budget 100 -o {out}") == refusal
      expect read_file_bytes("out") is none and read_file_bytes("no/out") is none
      expect read_file_bytes("map") == pgm.format(drawn(hamlet))
      expect scenarios.read_file("rules") == rules_text(farm)
    }
  })
}

test "whatever fails, shrink leaves the old file or the whole new one" with scenarios {
  with_tool(() => {
    write_inputs(village, village_classes)
    write_file("out", "yesterday")
    scenarios.check_all_or_nothing("shrink map --rules rules --budget 99 -o out")
  })
}

// ---- shrink, with zones ----

const zoned_shrink = "shrink map --rules rules --zones zones --budget"

test "shrink leaves a zone its only cotton, and reports on each zone" with scenarios {
  with_tool(() => {
    classes = "crop 1 rice 10%; crop 2 cotton 10%; other 3 water; warning 7 pest"
    write_inputs(blocks, "{classes}; allow cotton -> rice; speck 4", drawn(two_blocks))
    stdout = """
      bytes: 26 (27 with no merges)
      merges: 1
      cells changed: 1 of 128

      class   before  lost  gained  after  drift  allowed
      rice       101     0       1    102     +1       10
      cotton      22     1       0     21     -1        2
      water        4     0       0      4      0      any
      pest         1     0       0      1      0   locked

      zone 1: 1 of 86 cells changed
      class   before  lost  gained  after  drift  allowed
      rice        64     0       1     65     +1        6
      cotton      21     1       0     20     -1        2
      water        0     0       0      0      0      any
      pest         1     0       0      1      0   locked

      zone 2: 0 of 42 cells changed
      class   before  lost  gained  after  drift  allowed
      rice        37     0       0     37      0        3
      cotton       1     0       0      1      0        0
      water        4     0       0      4      0      any
      pest         0     0       0      0      0   locked

      """
    expect run_command("{zoned_shrink} 26 -o out") == CommandResult { stdout }
    expect run_command("{zoned_shrink} 25 -o out")
      == refused(1, "no permitted merge remains, and the map needs 26 bytes, over the budget of 25")
    expect read_file_bytes("out") == packer.encode(drawn(shrunk_blocks))
  })
}

// One speck has three cells in zone 200 and one in zone 4, and the other is in no zone.
const border_specks = """
  111111111111 111122111111 111112211111 111111111111
  111111111111 111111111111 112222111111 111111111111
  """

fn border_zones() -> Grid {
  zones = drawn("{"222222444444 ".repeat(5)} 000000000000 000000000000 000000000022")
  Grid { ..zones, cells: zones.cells.map(zone => if zone == 2 { 200 } else { zone }) }
}

fn border_rules(zone_drift: Int) -> Text {
  "crop 1 rice 20%; crop 2 cotton 8 zone {zone_drift}; allow cotton -> rice; speck 4"
}

test "a speck across a border is absorbed if each zone has room for its cells there"
    with scenarios {
  with_tool(() => {
    write_inputs(border_specks, border_rules(zone_drift: 3), border_zones())
    stdout = """
      bytes: 16 (22 with no merges)
      merges: 2
      cells changed: 8 of 96

      class   before  lost  gained  after  drift  allowed
      rice        88     0       8     96     +8       17
      cotton       8     8       0      0     -8        8

      zone 4: 1 of 30 cells changed
      class   before  lost  gained  after  drift  allowed
      rice        29     0       1     30     +1        5
      cotton       1     1       0      0     -1        3

      zone 200: 3 of 32 cells changed
      class   before  lost  gained  after  drift  allowed
      rice        29     0       3     32     +3        5
      cotton       3     3       0      0     -3        3

      """
    expect run_command("{zoned_shrink} 16 -o out") == CommandResult { stdout }
  })
}

test "a speck across a border stays whole if a zone lacks room, but not without zones"
    with scenarios {
  with_tool(() => {
    write_inputs(border_specks, border_rules(zone_drift: 2), border_zones())
    stdout = """
      bytes: 20 (22 with no merges)
      merges: 1
      cells changed: 4 of 96

      class   before  lost  gained  after  drift  allowed
      rice        88     0       4     92     +4       17
      cotton       8     4       0      4     -4        8

      zone 4: 0 of 30 cells changed
      class   before  lost  gained  after  drift  allowed
      rice        29     0       0     29      0        5
      cotton       1     0       0      1      0        2

      zone 200: 0 of 32 cells changed
      class   before  lost  gained  after  drift  allowed
      rice        29     0       0     29      0        5
      cotton       3     0       0      3      0        2

      """
    expect run_command("{zoned_shrink} 20 -o out") == CommandResult { stdout }
    expect run_command("{zoned_shrink} 16 -o out").exit_code == 1

    unzoned = run_command("shrink map --rules rules --budget 16 -o out")
    expect unzoned.exit_code == 0
    write_file("zones", "P2 12 8 1 {"0 ".repeat(96)}")
    expect run_command("{zoned_shrink} 16 -o out") == unzoned
  })
}

test "shrink says what's wrong with its zones, and writes nothing" with scenarios {
  with_tool(() => {
    write_inputs("111 111", "crop 1 rice 2%")
    command = "{zoned_shrink} 1000 -o"
    expect run_command("{command} out") == refused(2, "zones: no such file or folder")
    for (width, height) in [(2, 3), (3, 1), (4, 2)] {
      write_file("zones", "P2 {width} {height} 255 {"1 ".repeat(width * height)}")
      expect run_command("{command} out")
        == refused(2, "zones: it's {width} by {height} cells, but the map is 3 by 2")
    }

    write_file("zones", "P2 3 2 255 1 1 1 1 1 256")
    expect run_command("{command} out")
      == refused(2, "zones: a cell is above the file's maximum value")
    expect run_command("{command} ./zones")
      == refused(2, "./zones: the output would overwrite an input")
    expect read_file_bytes("out") is none
  })
}

// ---- shrink, with a sweep ----

// The cotton has a field, a plot of six cells and two lone cells.
const speckled = """
  2222211111111111 2222211111111211 2222211111111111 2222211122211111
  1111111122211111 1111111111111111 1121111111111777 1111111111111777
  """

const swept = """
  2222211111111111 2222211111111111 2222211111111111 2222211122211111
  1111111122211111 1111111111111111 1111111111111777 1111111111111777
  """

const swept_report = """
  bytes: 25 (28 with no merges)
  merges: 2 (2 by the sweep)
  cells changed: 2 of 128

  class   before  lost  gained  after  drift  allowed
  rice        94     0       2     96     +2       47
  cotton      28     2       0     26     -2       14
  pest         6     0       0      6      0   locked

  """

const loose_rules = "crop 1 rice 50%; crop 2 cotton 50%; warning 7 pest; allow cotton -> rice"

test "a sweep takes the lone cells and leaves the plot, even if the map fits" with scenarios {
  with_tool(() => {
    for (size, budget) in [(1, 1000), (5, 25)] {
      write_inputs(speckled, "{loose_rules}; sweep {size}")
      expect run_command("shrink map --rules rules --budget {budget} -o out")
        == CommandResult { stdout: swept_report }
      expect run_command("unpack out -o back") == CommandResult {}
      expect read_file_bytes("back") == pgm.format(drawn(swept))
    }
  })
}

test "a larger speck is absorbed too, if the swept map doesn't fit" with scenarios {
  with_tool(() => {
    write_inputs(speckled, "{loose_rules}; sweep 1")
    stdout = """
      bytes: 23 (28 with no merges)
      merges: 3 (2 by the sweep)
      cells changed: 8 of 128

      class   before  lost  gained  after  drift  allowed
      rice        94     0       8    102     +8       47
      cotton      28     8       0     20     -8       14
      pest         6     0       0      6      0   locked

      """
    expect run_command("shrink map --rules rules --budget 24 -o out") == CommandResult { stdout }
  })
}

test "a sweep's changes are in each zone's table" with scenarios {
  with_tool(() => {
    write_inputs(speckled, "{loose_rules}; sweep 2", drawn("1111111122222222 ".repeat(8)))
    stdout = """
      {swept_report}
      zone 1: 1 of 64 cells changed
      class   before  lost  gained  after  drift  allowed
      rice        43     0       1     44     +1       21
      cotton      21     1       0     20     -1       10
      pest         0     0       0      0      0   locked

      zone 2: 1 of 64 cells changed
      class   before  lost  gained  after  drift  allowed
      rice        51     0       1     52     +1       25
      cotton       7     1       0      6     -1        3
      pest         6     0       0      6      0   locked

      """
    expect run_command("{zoned_shrink} 1000 -o out") == CommandResult { stdout }
  })
}

test "a sweep leaves the lone cells that the table, a drift or a warning protects" with scenarios {
  with_tool(() => {
    classes = "crop 1 rice 50%; crop 2 cotton 2; other 3 pond; crop 4 wheat 0; warning 7 pest"
    write_inputs(
      "11111111 12111711 11211111 11111311 14111111",
      "{classes}; allow cotton -> rice; allow wheat -> rice; speck 8; sweep 1",
    )
    stdout = """
      bytes: 21 (22 with no merges)
      merges: 2 (2 by the sweep)
      cells changed: 2 of 40

      class   before  lost  gained  after  drift  allowed
      rice        35     0       2     37     +2       17
      cotton       2     2       0      0     -2        2
      pond         1     0       0      1      0      any
      wheat        1     0       0      1      0        0
      pest         1     0       0      1      0   locked

      """
    expect run_command("shrink map --rules rules --budget 100 -o out") == CommandResult { stdout }
    expect run_command("unpack out -o back") == CommandResult {}
    expect read_file_bytes("back")
      == pgm.format(drawn("11111111 11111711 11111111 11111311 14111111"))
  })
}

test "a sweep that finds nothing says so" with scenarios {
  with_tool(() => {
    write_inputs("11112222 ".repeat(4), "{loose_rules}; sweep 12; speck 12")
    stdout = """
      bytes: 19 (19 with no merges)
      merges: 0 (0 by the sweep)
      cells changed: 0 of 32

      class   before  lost  gained  after  drift  allowed
      rice        16     0       0     16      0        8
      cotton      16     0       0     16      0        8
      pest         0     0       0      0      0   locked

      """
    expect run_command("shrink map --rules rules --budget 1000 -o out") == CommandResult { stdout }
  })
}

test "shrink says what's wrong with a sweep, and writes nothing" with scenarios {
  with_tool(() => {
    command = "shrink map --rules rules --budget 1000 -o out"
    write_inputs("11112222 ".repeat(4), "{loose_rules}; sweep 9")
    expect run_command(command)
      == refused(2, "rules: line 5: sweep is from 1 to the size of a speck, which is 8")
    write_inputs("11112222 ".repeat(4), "{loose_rules}; sweep 1; sweep 1")
    expect run_command(command) == refused(2, "rules: line 6: sweep is given twice")
    expect read_file_bytes("out") is none
  })
}

// A sweep can turn rice into cotton, and then both into pond.
const pond_rules = """
  other 1 rice
  other 2 cotton
  other 3 pond
  other 4 wheat
  allow rice -> cotton pond
  allow cotton -> pond wheat
  sweep 2
  """

test "a pond that may not change stays a pond, whatever the sweep added to it" with scenarios {
  with_tool(() => {
    write_file("rules", pond_rules)
    write_file("map", "P2\n7 1\n255\n4 2 1 3 2 2 2\n")
    expect run_command("shrink map --rules rules --budget 15 -o out")
      == refused(1, "no permitted merge remains, and the map needs 16 bytes, over the budget of 15")

    write_file("map", "P2\n8 1\n255\n1 4 2 1 3 2 2 2\n")
    stdout = """
      bytes: 16 (17 with no merges)
      merges: 3 (2 by the sweep)
      cells changed: 5 of 8

      class   before  lost  gained  after  drift  allowed
      rice         2     1       0      1     -1      any
      cotton       4     4       0      0     -4      any
      pond         1     0       5      6     +5      any
      wheat        1     0       0      1      0      any

      """
    expect run_command("shrink map --rules rules --budget 16 -o out") == CommandResult { stdout }
    expect run_command("unpack out -o back") == CommandResult {}
    expect read_file_bytes("back") == pgm.format(drawn("14333333"))
  })
}

// ---- unpack ----

test "unpack writes the map as a PGM file" with scenarios {
  with_tool(() => {
    write_inputs("112 192")
    expect run_command("unpack map.crop -o map.pgm") == CommandResult {}
    expect read_file_bytes("map.pgm") == concat(["P5\n3 2\n255\n", [1, 1, 2, 1, 9, 2]])
  })
}

test "unpack says what's wrong, and writes nothing" with scenarios {
  with_tool(() => {
    file = packer.encode(drawn("112 192"))
    write_file("whole", file)
    write_file("cut", file[..file.size - 1])
    expect run_command("unpack cut -o out") == refused(2, "cut: it's damaged or cut short")
    write_file("other", "CRP1 and then something else")
    expect run_command("unpack other -o /dev/stdout")
      == refused(2, "other: it's damaged or cut short")
    expect run_command("unpack gone -o out") == refused(2, "gone: no such file or folder")
    expect run_command("unpack whole -o ./whole")
      == refused(2, "./whole: the output would overwrite an input")
    expect run_command("unpack whole -o no/out") == refused(3, "no/out: no such file or folder")
    expect read_file_bytes("out") is none
    expect read_file_bytes("whole") == file
  })
}

test "unpack writes nothing if a file turns out to be malformed in its last band" with scenarios {
  with_tool(() => {
    file = packer.encode(samples.district(9000, 9, 3, 1))
    var forged = concat([file[..file.size - 4], [0]])
    forged.put_be32(crc.crc32(0, forged))
    write_file("forged", forged)
    write_file("out", "yesterday")
    for out in ["out", "no/out"] {
      expect run_command("unpack forged -o {out}")
        == refused(2, "forged: its checksum is right, but its contents don't make a map")
    }

    expect scenarios.read_file("out") == "yesterday"
  })
}

test "whatever fails, unpack leaves the old file or the whole new one" with scenarios {
  with_tool(() => {
    write_inputs("112 192")
    write_file("out", "yesterday")
    scenarios.check_all_or_nothing("unpack map.crop -o out")
  })
}

// ---- cut ----

test "cut packs a zone's rectangle, with the warning that's in it" with scenarios {
  with_tool(() => {
    write_inputs(shrunk_blocks, zones: drawn(two_blocks))
    expect run_command("cut map.crop --zones zones --zone 2 -o out")
      == CommandResult { stdout: "zone 2: 8 by 6 cells at column 8 and row 2 in 22 bytes\n" }
    expect run_command("unpack out -o back") == CommandResult {}
    expect read_file_bytes("back")
      == pgm.format(drawn("11111111 11112111 11111111 71111111 11111133 11111133"))
  })
}

test "cut says what's wrong, and writes nothing" with scenarios {
  with_tool(() => {
    write_inputs(shrunk_blocks, zones: drawn(two_blocks))
    command = "cut map.crop --zones zones --zone"
    expect run_command("{command} 3 -o out") == refused(2, "zones: zone 3 has no cells")
    for zone in [0, 256] {
      expect run_command("{command} {zone} -o out")
        == refused(2, "--zone must be 1 to 255 (see --help)")
    }

    for input in ["map.crop", "zones"] {
      expect run_command("{command} 1 -o ./{input}")
        == refused(2, "./{input}: the output would overwrite an input")
    }

    expect run_command("{command} 1 -o no/out") == refused(3, "no/out: no such file or folder")
    write_file("zones", "P2 16 8 1 {"0 1 ".repeat(64)}")
    expect run_command("{command} 0 -o out").exit_code == 2
    write_file("zones", "P2 8 16 1 {"1 ".repeat(128)}")
    expect run_command("{command} 1 -o out")
      == refused(2, "zones: it's 8 by 16 cells, but the map is 16 by 8")
    write_file("zones", "P5 16 8 255\n")
    expect run_command("{command} 1 -o out") == refused(2, "zones: it's cut short")

    write_inputs(shrunk_blocks, zones: drawn(two_blocks))
    write_file("map.crop", packer.encode(drawn(shrunk_blocks))[..20])
    expect run_command("{command} 1 -o out") == refused(2, "map.crop: it's damaged or cut short")
    expect read_file_bytes("out") is none
  })
}

test "whatever fails, cut leaves the old file or the whole new one" with scenarios {
  with_tool(() => {
    write_inputs(shrunk_blocks, zones: drawn(two_blocks))
    write_file("out", "yesterday")
    scenarios.check_all_or_nothing("cut map.crop --zones zones --zone 2 -o out")
  })
}

// ---- PGM files ----

test "a header that's too long for the first read gives the same file" with scenarios {
  with_tool(() => {
    write_inputs(village, village_classes)
    write_file("map", concat(["P5 {"#".repeat(70_000)}\n10 6 9\n", drawn(village).cells]))
    expect run_command("shrink map --rules rules --budget 99 -o out").exit_code == 0
    expect read_file_bytes("out") == packer.encode(drawn(village))
  })
}

const rice_and_blight = "other 1 rice\nwarning 12 blight\n"

// The file is given as a map, and as the zones of a shrink and of a cut.
fn expect_refused_everywhere(file: Str, message: Str) {
  write_file("rules", rice_and_blight)
  write_file("map", "P2 2 1 255 1 12\n")
  write_file("map.crop", packer.encode(drawn("11")))
  write_file("bad", file)
  for command in [
    "shrink bad --rules rules --budget 100",
    "shrink map --rules rules --zones bad --budget 100",
    "cut map.crop --zones bad --zone 1",
  ] {
    expect run_command("{command} -o out") == refused(2, "bad: {message}")
  }

  expect read_file_bytes("out") is none
}

test "a text file that ends in its last number is refused" with scenarios {
  with_tool(() => {
    for file in ["P2 2 1 255 1 1", "P2 2 1 255 1 2", "P2 2 1 255 1 12"] {
      expect_refused_everywhere(file, "it's cut short, or lacks its last line end")
    }
  })
}

test "a comment may follow the P2 and the last cell" with scenarios {
  with_tool(() => {
    write_file("rules", rice_and_blight)
    write_file("map", "P2# made by hand\n2 1 255 1 12# block 7")
    stdout = """
      bytes: 16 (16 with no merges)
      merges: 0
      cells changed: 0 of 2

      class   before  lost  gained  after  drift  allowed
      rice         1     0       0      1      0      any
      blight       1     0       0      1      0   locked

      """
    expect run_command("shrink map --rules rules --budget 100 -o out") == CommandResult { stdout }
  })
}

test "a file whose P2 or P5 runs on into something else isn't a PGM file" with scenarios {
  with_tool(() => {
    for file in ["P21 1 9 1\n", "P51 1 9\n\u{1}", "P22 1 9 1 1\n", "P2x 2 1 9 1 1\n", "P5"] {
      expect_refused_everywhere(file, "it isn't a PGM file, which begins with P2 or P5 and a blank")
    }
  })
}
