// The command line, and all of the reading and writing of files.
import cli
import file_changes
import io
import system
import ./bands { BandedMap }
import ./grid { Class, Grid, band_height }
import ./map_file
import ./packed { Unpacker }
import ./pgm
import ./piece { Piece }
import ./report
import ./rules { Rules }
import ./rules_file
import ./shrinker { Shrunk }
import ./zones { Zones }

// Shrinks maps of crop classes for slow phones.
type Command =
  | shrink(map: cli.File, Shrink)   // pack a PGM map, absorbing specks until it fits
  | unpack(file: cli.File, Unpack)  // turn a packed map back into a PGM file
  | cut(file: cli.File, Cut)        // pack one zone of a packed map by itself

data Shrink {
  rules: cli.File,   // the classes, their drifts and the permitted changes
  zones: cli.File?,  // a PGM file of zone numbers, to keep the drifts in each zone too
  budget: Size,      // the most bytes that the packed map may take
  out: cli.File,     // where to write the packed map
}

data Unpack {
  out: cli.File,  // where to write the PGM file
}

// A Zone is a byte, so a number that's too high for one would be told that 0 will do.
type ZoneOption = Int where 1 <= it <= 255

data Cut {
  zones: cli.File,   // a PGM file whose gray levels are zone numbers
  zone: ZoneOption,  // the zone to cut out
  out: cli.File,     // where to write the packed piece
}

Command is cli.Cli

Shrink is cli.Cli {
  rules as "--rules FILE",
  zones as "--zones FILE",
  budget as "--budget BYTES",
  out as "-o --out FILE"
}

Unpack is cli.Cli { out as "-o --out FILE" }

Cut is cli.Cli {
  zones as "--zones FILE", zone as "--zone N", out as "-o --out FILE"
}

// Each case holds the message for the user.
type Failure = over_budget(Text) | bad_input(Text) | write_failed(Text)

fn read_file(file: cli.File) -> List<u8> {
  io.reader(file.path()).read_all() catch e { fail Failure.bad_input("{e.unquoted()}") }
}

fn save_file(file: cli.File, contents: [u8]) {
  io.save(file.path(), contents) catch e { fail Failure.write_failed("{e.unquoted()}") }
}

fn invalid(file: cli.File, message: Str) -> Failure { :bad_input("{file.text()}: {message}") }

fn refuse_to_overwrite(input: cli.File, out: cli.File) {
  source = io.stat(input.path()) catch e { fail Failure.bad_input("{e.unquoted()}") }
  target = io.stat(out.path()) catch e { fail Failure.write_failed("{e.unquoted()}") }
  if (source, target) is (some(first), some(second)) and first.is_same_file(second) {
    fail invalid(out, "the output would overwrite an input")
  }
}

fn read_map(file: cli.File) -> BandedMap {
  map_file.read(file.path()) catch e {
    fail match e {
      io.Error(reason) => Failure.bad_input("{reason.unquoted()}")
      pgm.Invalid(reason) => invalid(file, reason.message)
    }
  }
}

fn read_zones(file: cli.File, width: Size, height: Size) -> Grid {
  claim if succeeds {
    any map_file.read(path) returned found {
      path == file.path() and result.width == found.width and result.cells == found.cells
    }
  }

  map = read_map(file)
  if map.width != width or map.height != height {
    fail invalid(file, "it's {map.width} by {map.height} cells, but the map is {width} by {height}")
  }

  map.whole()
}

fn zones_for(option: cli.File?, map: BandedMap) -> Zones {
  file = option else return Zones()
  Zones(read_zones(file, map.width, map.height).cells)
}

fn read_rules(file: cli.File) -> Rules {
  text = read_file(file).into_text() else fail invalid(file, "it isn't UTF-8 text")
  rules_file.parse(text) catch e { fail invalid(file, "line {e.line_number}: {e.message}") }
}

// Whether the result is faithful to the rules, the map and any zones that the command line names.
spec fn is_shrunk_from_inputs(map: cli.File, options: Shrink, shrunk: Shrunk) -> Bool {
  any read_rules(file) returned rules {
    any map_file.read(path) returned original {
      identical(file, options.rules)
        and path == map.path()
        and is_shrunk_with_zones(options.zones, rules, original, shrunk)
    }
  }
}

spec fn is_shrunk_with_zones(
  option: cli.File?,
  rules: Rules,
  original: BandedMap,
  shrunk: Shrunk,
) -> Bool {
  if option is some(file) {
    any map_file.read(path) returned zones {
      path == file.path()
        and zones.width == original.width
        and zones.height == original.height
        and shrinker.is_faithful(rules, zones.cells, original, shrunk)
    }
  } else {
    shrinker.is_faithful(rules, [], original, shrunk)
  }
}

fn run_shrink(map: cli.File, options: Shrink) {
  // Nothing that's over the budget is ever saved.
  claim before io.save(_, contents, _) { contents.size <= options.budget }

  // What's saved unpacks to a map that keeps the rules that were read, for the map and the zones
  // that were read.
  claim before io.save(_, contents, _) {
    any shrinker.shrink returned shrunk {
      shrunk.file == contents and is_shrunk_from_inputs(map, options, shrunk)
    }
  }

  // It doesn't succeed without saving a map to the output.
  claim if succeeds {
    any io.save(path, _, _) returned _ { path == options.out.path() }
  }

  // The report is made from that file's tallies, once it's saved.
  claim before report.format(_, shrunk) {
    is_shrunk_from_inputs(map, options, shrunk)
      and any io.save(_, contents, _) returned _ { contents == shrunk.file }
  }

  claim never uses files except [files.read, io.save]

  refuse_to_overwrite(map, options.out)
  refuse_to_overwrite(options.rules, options.out)
  if options.zones is some(file) { refuse_to_overwrite(file, options.out) }
  rules = read_rules(options.rules)
  original = read_map(map)
  zones = zones_for(options.zones, original)
  shrunk = shrinker.shrink(rules, zones, original, options.budget) catch refusal {
    fail match refusal {
      :unlisted_class(class) => invalid(map, "it has class {class}, which the rules don't list")
      :over_budget(size) => Failure.over_budget(
        "no permitted merge remains, and the map needs {size} bytes, over the budget of {options.budget}"
      )
    }
  }

  is_stdout_taken = is_standard_output(options.out)
  save_file(options.out, shrunk.file)
  print_report(report.format(rules, shrunk), is_stdout_taken)
}

fn is_standard_output(out: cli.File) -> Bool {
  match out.text() {
    "/dev/stdout" | "/dev/fd/1" => true
    "/dev/null" => false
    else => io.is_same_file(out.path(), "/dev/stdout") catch _ { false }
  }
}

fn print_report(text: Str, is_stdout_taken: Bool) {
  // If the packed map went to standard output, a report there would become part of it.
  if is_stdout_taken {
    io.print_error(text.trim_end())
    return
  }

  io.write_stdout(text) catch e {
    fail Failure.write_failed("the map was saved, but its report was lost: {e.unquoted()}")
  }
}

fn run_unpack(file: cli.File, options: Unpack) {
  refuse_to_overwrite(file, options.out)
  contents = read_file(file)
  unpack(contents, options.out) catch packed.Invalid(e) { fail invalid(file, e.message) }
}

fn unpack(contents: [u8], out: cli.File) {
  // A device can't be written a band at a time, and mustn't get part of a bad map. So if that
  // fails, the whole map is unpacked before it's saved.
  save_in_bands(Unpacker(contents), out) catch io.Error(_) {
    save_file(out, pgm.format(packed.decode(contents)))
  }
}

// One core writes bands while another unpacks the next ones.
fn save_in_bands(take unpacker: Unpacker, out: cli.File) {
  row_count = band_height(unpacker.width)
  file_changes.save_by_writer(out.path(), (edit writer) => {
    writer.add(pgm.format_header(unpacker.width, unpacker.height))
    var buffers = List.filled(8, List<Class>())
    _ = buffers.pipeline(
      unpacker.height.ceil_div(row_count),
      (_, edit band) => unpacker.next_band(row_count, edit band),
      (_, edit band) => writer.add(band),
    )
  })
}

spec fn is_piece_of(file: cli.File, options: Cut, part: Piece) -> Bool {
  any read_file(input) returned contents {
    any read_zones(zones_file, _, _) returned zones {
      identical(input, file)
        and identical(zones_file, options.zones)
        and packed.decode(contents) returns district
        and zones.width == district.width
        and zones.height == district.height
        and part.is_cut_from(district, zones, u8(options.zone))
    }
  }
}

fn run_cut(file: cli.File, options: Cut) {
  // What's saved has every cell of the zone, just as the district's file has it.
  claim before io.save(_, contents, _) {
    any piece.cut returned some(part) { part.file == contents and is_piece_of(file, options, part) }
  }

  claim if succeeds {
    any io.save(path, _, _) returned _ { path == options.out.path() }
  }

  claim never uses files except [files.read, io.save]

  refuse_to_overwrite(file, options.out)
  refuse_to_overwrite(options.zones, options.out)
  contents = read_file(file)
  district = packed.decode(contents) catch e { fail invalid(file, e.message) }
  zones = read_zones(options.zones, district.width, district.height)
  part = piece.cut(district, zones, u8(options.zone))
    else fail invalid(options.zones, "zone {options.zone} has no cells")

  is_stdout_taken = is_standard_output(options.out)
  save_file(options.out, part.file)
  print_report(report.format_piece(u8(options.zone), part), is_stdout_taken)
}

fn run(command: Command) {
  match command {
    :shrink(map, options) => run_shrink(map, options)
    :unpack(file, options) => run_unpack(file, options)
    :cut(file, options) => run_cut(file, options)
  }
}

fn report_error(exit_code: u8, message: Str) -> u8 {
  io.report(exit_code, "cropmap: {system.unquoted_line(message)}")
}

fn main() -> u8 {
  command = cli.read<Command>("cropmap") catch e { return cli.report(e) }
  run(command) catch failure {
    return match failure {
      :over_budget(message) => report_error(1, message)
      :bad_input(message) => report_error(2, message)
      :write_failed(message) => report_error(3, message)
    }
  }

  0
}
