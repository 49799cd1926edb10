// These tests run the real main on a simulated machine.
import server/scenarios { CommandResult, read_file_bytes, run_command, write_file }
import ./samples { drawn }

fn with_tool(scene: fn()) { scenarios.run(main, autostart: false, scene) }

fn refused(exit_code: u8, message: Str) -> CommandResult {
  CommandResult { exit_code, stderr: "cropmap: {message}\n" }
}

test "unpack writes the map as a PGM file" with scenarios {
  with_tool(() => {
    write_file("map.crop", packed.encode(drawn("112 192")))
    expect run_command("unpack map.crop -o map.pgm") == CommandResult {}
    expect read_file_bytes("map.pgm") == concat(["P5\n3 2\n255\n", [1, 1, 2, 1, 9, 2]])
  })
}

test "unpack says what's wrong, and writes nothing" with scenarios {
  with_tool(() => {
    file = packed.encode(drawn("112 192"))
    write_file("whole", file)
    write_file("cut", file[..file.size - 1])
    expect run_command("unpack cut -o out") == refused(2, "cut: it's damaged or cut short")
    expect run_command("unpack gone -o out") == refused(2, "gone: no such file or folder")
    expect run_command("unpack whole -o ./whole")
      == refused(2, "./whole: the output would overwrite an input")
    expect run_command("unpack whole -o no/out") == refused(3, "no/out: no such file or folder")
    expect read_file_bytes("out") is none
    expect read_file_bytes("whole") == file
  })
}
