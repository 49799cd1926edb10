// These tests run the real main on a simulated machine.
import crc
import server/scenarios { CommandResult, read_file_bytes, run_command, write_file }
import ./packer
import ./samples { drawn }

fn with_tool(scene: fn()) { scenarios.run(main, autostart: false, scene) }

fn refused(exit_code: u8, message: Str) -> CommandResult {
  CommandResult { exit_code, stderr: "cropmap: {message}\n" }
}

test "unpack writes the map as a PGM file" with scenarios {
  with_tool(() => {
    write_file("map.crop", packer.encode(drawn("112 192")))
    expect run_command("unpack map.crop -o map.pgm") == CommandResult {}
    expect read_file_bytes("map.pgm") == concat(["P5\n3 2\n255\n", [1, 1, 2, 1, 9, 2]])
  })
}

test "unpack says what's wrong, and writes nothing" with scenarios {
  with_tool(() => {
    file = packer.encode(drawn("112 192"))
    write_file("whole", file)
    write_file("cut", file[..file.size - 1])
    expect run_command("unpack cut -o out") == refused(2, "cut: it's damaged or cut short")
    expect run_command("unpack gone -o out") == refused(2, "gone: no such file or folder")
    expect run_command("unpack whole -o ./whole")
      == refused(2, "./whole: the output would overwrite an input")
    expect run_command("unpack whole -o no/out") == refused(3, "no/out: no such file or folder")
    expect read_file_bytes("out") is none
    expect read_file_bytes("whole") == file
  })
}

test "unpack writes nothing if a file turns out to be malformed in its last band" with scenarios {
  with_tool(() => {
    file = packer.encode(samples.district(9000, 9, 3, 1))
    var forged = concat([file[..file.size - 4], [0]])
    forged.put_be32(crc.crc32(0, forged))
    write_file("forged", forged)
    write_file("out", "yesterday")
    for out in ["out", "no/out"] {
      expect run_command("unpack forged -o {out}")
        == refused(2, "forged: its checksum is right, but its contents don't make a map")
    }

    expect scenarios.read_file("out") == "yesterday"
  })
}

test "whatever fails, unpack leaves the old file or the whole new one" with scenarios {
  with_tool(() => {
    write_file("map.crop", packer.encode(drawn("112 192")))
    write_file("out", "yesterday")
    scenarios.check_all_or_nothing("unpack map.crop -o out")
  })
}

const village = "1111122222 1211122122 1111122222 1119122222 1111122212 1211122222"
const cleaned = "1111122222 1111122222 1111122222 1119122222 1111122222 1111122222"

fn write_inputs(permissions: Str) {
  write_file("map", pgm.format(drawn(village)))
  write_file("rules", "crop 1 rice 1\ncrop 2 cotton 5%\nwarning 9 pest\n{permissions}")
}

test "shrink absorbs the specks, keeps the warning, and reports" with scenarios {
  with_tool(() => {
    write_inputs("allow rice -> cotton\nallow cotton -> rice")
    budget = packer.encode(drawn(cleaned)).size
    stdout = """
      bytes: {budget} ({packer.encode(drawn(village)).size} with no merges)
      merges: 4
      cells changed: 4 of 60

      class   before  lost  gained  after  drift  allowed
      rice        29     2       2     29      0        1
      cotton      30     2       2     30      0        1
      pest         1     0       0      1      0   locked

      """
    expect run_command("shrink map --rules rules --budget {budget} -o out")
      == CommandResult { stdout }
    expect run_command("unpack out -o back") == CommandResult {}
    expect read_file_bytes("back") == pgm.format(drawn(cleaned))
  })
}

test "shrink says when no permitted merge remains, and leaves the output alone" with scenarios {
  with_tool(() => {
    write_inputs("")
    write_file("out", "yesterday")
    size = packer.encode(drawn(village)).size
    expect run_command("shrink map --rules rules --budget 20 -o out") == refused(
      1,
      "no permitted merge remains, and the map needs {size} bytes, over the budget of 20",
    )
    expect scenarios.read_file("out") == "yesterday"
  })
}

test "shrink says what's wrong with its inputs" with scenarios {
  with_tool(() => {
    command = "shrink map --rules rules --budget 99 -o"
    write_inputs("allow pest -> rice")
    expect run_command("{command} out")
      == refused(2, "rules: line 4: pest is a warning, and warnings are never added or removed")
    write_file("rules", [u8(255)])
    expect run_command("{command} out") == refused(2, "rules: it isn't UTF-8 text")
    write_file("rules", "other 1 rice\nother 2 cotton")
    expect run_command("{command} out")
      == refused(2, "map: it has class 9, which the rules don't list")
    write_file("map", "P5 9 9 255\n")
    expect run_command("{command} out") == refused(2, "map: it's cut short")
    write_file("map", "P5 2 1 97\nab")
    expect run_command("{command} out")
      == refused(2, "map: a cell is above the file's maximum value")
    write_file("map", "P5 2 1 255\nabc")
    expect run_command("{command} out")
      == refused(2, "map: it has more cells than its width and height allow")
    for input in ["map", "rules"] {
      expect run_command("{command} {input}")
        == refused(2, "{input}: the output would overwrite an input")
    }

    expect run_command("shrink map --rules rules --budget=-1 -o out").exit_code == 2
    expect read_file_bytes("out") is none
  })
}

test "a header that's too long for the first read gives the same file" with scenarios {
  with_tool(() => {
    write_inputs("")
    write_file("map", concat(["P5 {"#".repeat(70_000)}\n10 6 9\n", drawn(village).cells]))
    expect run_command("shrink map --rules rules --budget 99 -o out").exit_code == 0
    expect read_file_bytes("out") == packer.encode(drawn(village))
  })
}

test "whatever fails, the output is the old file or the whole new one" with scenarios {
  with_tool(() => {
    write_inputs("")
    write_file("out", "yesterday")
    scenarios.check_all_or_nothing("shrink map --rules rules --budget 99 -o out")
  })
}

const two_blocks = """
  1111111111111111 1111111111111111 1111111122222222 1111111122222222
  1111111112222222 1111111112222222 1111111111222222 1111111111222222
  """

const shrunk_blocks = """
  2222211111111111 2222211111111111 2222211111111111 2222211111112111
  1111111111111111 1111111171111111 1111111111111133 1111111111111133
  """

fn write_inputs_to_cut() {
  write_file("map.crop", packer.encode(drawn(shrunk_blocks)))
  write_file("zones", pgm.format(drawn(two_blocks)))
}

test "cut packs a zone's rectangle, with the warning that's in it" with scenarios {
  with_tool(() => {
    write_inputs_to_cut()
    expect run_command("cut map.crop --zones zones --zone 2 -o out")
      == CommandResult { stdout: "zone 2: 8 by 6 cells at column 8 and row 2 in 22 bytes\n" }
    expect run_command("unpack out -o back") == CommandResult {}
    expect read_file_bytes("back")
      == pgm.format(drawn("11111111 11112111 11111111 71111111 11111133 11111133"))
  })
}

test "cut says what's wrong, and writes nothing" with scenarios {
  with_tool(() => {
    write_inputs_to_cut()
    command = "cut map.crop --zones zones --zone"
    expect run_command("{command} 3 -o out") == refused(2, "zones: zone 3 has no cells")
    for zone in [0, 256] { expect run_command("{command} {zone} -o out").exit_code == 2 }
    for input in ["map.crop", "zones"] {
      expect run_command("{command} 1 -o ./{input}")
        == refused(2, "./{input}: the output would overwrite an input")
    }

    expect run_command("{command} 1 -o no/out") == refused(3, "no/out: no such file or folder")
    write_file("zones", "P2 16 8 1 {"0 1 ".repeat(64)}")
    expect run_command("{command} 0 -o out").exit_code == 2
    write_file("zones", "P2 8 16 1 {"1 ".repeat(128)}")
    expect run_command("{command} 1 -o out")
      == refused(2, "zones: it's 8 by 16 cells, but the map is 16 by 8")
    write_file("zones", "P5 16 8 255\n")
    expect run_command("{command} 1 -o out") == refused(2, "zones: it's cut short")

    write_inputs_to_cut()
    write_file("map.crop", packer.encode(drawn(shrunk_blocks))[..20])
    expect run_command("{command} 1 -o out") == refused(2, "map.crop: it's damaged or cut short")
    expect read_file_bytes("out") is none
  })
}

test "whatever fails, cut leaves the old file or the whole new one" with scenarios {
  with_tool(() => {
    write_inputs_to_cut()
    write_file("out", "yesterday")
    scenarios.check_all_or_nothing("cut map.crop --zones zones --zone 2 -o out")
  })
}
