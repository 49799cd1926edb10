// The command line, and all of the reading and writing of files.
import cli
import io
import system
import ./packed
import ./pgm

// Shrinks maps of crop classes for slow phones.
type Command =
  | unpack(file: cli.File, Unpack)  // turn a shrunken map back into a PGM file

data Unpack {
  out: cli.File,  // where to write the PGM file
}

Command is cli.Cli
Unpack is cli.Cli { out as "-o --out FILE" }

// Each case holds the message for the user.
type Failure = bad_input(Text) | write_failed(Text)

fn read_file(file: cli.File) -> List<u8> {
  io.reader(file.path()).read_all() catch e { fail Failure.bad_input("{e.unquoted()}") }
}

fn save_file(file: cli.File, contents: [u8]) {
  io.save(file.path(), contents) catch e { fail Failure.write_failed("{e.unquoted()}") }
}

fn invalid(file: cli.File, message: Str) -> Failure { :bad_input("{file.text()}: {message}") }

fn refuse_to_overwrite(input: cli.File, out: cli.File) {
  is_same = io.is_same_file(input.path(), out.path()) catch e {
    fail Failure.bad_input("{e.unquoted()}")
  }

  if is_same { fail invalid(out, "the output would overwrite an input") }
}

fn run_unpack(file: cli.File, options: Unpack) {
  refuse_to_overwrite(file, options.out)
  contents = read_file(file)
  grid = packed.decode(contents) catch e { fail invalid(file, e.message) }
  save_file(options.out, pgm.format(grid))
}

fn run(command: Command) {
  match command {
    :unpack(file, options) => run_unpack(file, options)
  }
}

fn report_error(exit_code: u8, message: Str) -> u8 {
  io.report(exit_code, "cropmap: {system.unquoted_line(message)}")
}

fn main() -> u8 {
  command = cli.read<Command>("cropmap") catch e { return cli.report(e) }
  run(command) catch failure {
    return match failure {
      :bad_input(message) => report_error(2, message)
      :write_failed(message) => report_error(3, message)
    }
  }

  0
}
