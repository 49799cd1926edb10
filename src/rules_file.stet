// Reads the rules from text. The lines may come in any order, and # begins a comment.
//
//   crop 1 rice 2%        a crop's number, name and drift, as a share or a count of cells
//   crop 2 tea 9 zone 5%  the same, with a different drift for each zone
//   warning 9 pest
//   other 0 fallow
//   allow fallow -> rice  one class, and each that it may become
//   speck 8               the most cells that a patch may have and still be absorbed
//   sweep 2               specks of up to this many cells are absorbed first, even if the map fits
must only panic explicitly

import ./grid { Class, class_count }
import ./rules { BasisPoints, ClassRule, Drift, Kind, Rules, SpeckSize }

pub data Invalid { line_number: Int, message: Text }

type Mistake { message: Text }
type Percent = Decimal(2)

pub fn parse(text: Str) -> Rules fails Invalid {
  claim never panics

  var parsed = Rules { classes: List.filled(class_count, none) }
  var max_speck: SpeckSize? = none
  each_line(text, words => match words {
    ["crop", number, name, drift] => declare(edit parsed, number, name, parse_crop(drift, drift))
    ["crop", number, name, drift, "zone", zone_drift] => {
      declare(edit parsed, number, name, parse_crop(drift, zone_drift))
    }
    ["warning", number, name] => declare(edit parsed, number, name, :warning)
    ["other", number, name] => declare(edit parsed, number, name, :other)
    ["speck", size] => {
      if max_speck is not none { fail Mistake { message: "speck is given twice" } }
      max_speck = parse_speck(size) else fail Mistake { message: "a speck has from 1 to 255 cells" }
    }
    [] | ["allow", _, "->", _, ..] | ["sweep", _] => {}
    [keyword, ..] => fail Mistake { message: "expected {expected_form(keyword)}" }
  })

  if max_speck is some(size) { parsed.max_speck = size }

  // These lines depend on others, which may come after them.
  each_line(text, words => match words {
    ["allow", from, "->", ..] => for to in words[3..] { allow(edit parsed, from, to) }
    ["sweep", size] => set_sweep(edit parsed, size)
    else => {}
  })

  parsed
}

table expected_form(keyword: Str) -> Str {
  "crop"    => "crop NUMBER NAME DRIFT [zone DRIFT]"
  "warning" => "warning NUMBER NAME"
  "other"   => "other NUMBER NAME"
  "allow"   => "allow NAME -> NAME..."
  "speck"   => "speck CELLS"
  "sweep"   => "sweep CELLS"
  else      => "crop, warning, other, allow, speck or sweep"
}

fn each_line(text: Str, handle: fn([Str]) fails Mistake) fails Invalid {
  for index, line in text.trim_prefix("\u{feff}").lines() {
    handle(line.cut('#').0.words().list()) catch mistake {
      fail Invalid { line_number: index + 1, message: mistake.message }
    }
  }
}

fn declare(edit parsed: Rules, number: Str, name: Str, kind: Kind) {
  class = parse_class(number) else fail Mistake { message: "{number} isn't a number from 0 to 255" }
  if parsed.classes[class] is not none { fail Mistake { message: "class {class} is listed twice" } }
  if find(parsed, name) is not none { fail Mistake { message: "{name} is listed twice" } }
  parsed.classes[class] = ClassRule { name, kind }
}

fn allow(edit parsed: Rules, from_name: Str, to_name: Str) {
  from = find_changeable(parsed, from_name)
  to = find_changeable(parsed, to_name)
  edit rule = parsed.classes[from] else panic("a class with a name is listed")
  rule.may_become.push(to)
}

fn set_sweep(edit parsed: Rules, text: Str) {
  if parsed.sweep is not none { fail Mistake { message: "sweep is given twice" } }
  if parse_speck(text) is some(size) and size <= parsed.max_speck {
    parsed.sweep = size
  } else {
    fail Mistake { message: "sweep is from 1 to the size of a speck, which is {parsed.max_speck}" }
  }
}

fn find_changeable(parsed: Rules, name: Str) -> Class {
  class = find(parsed, name) else fail Mistake { message: "no class is named {name}" }
  if parsed.is_warning(class) {
    fail Mistake { message: "{name} is a warning, and warnings are never added or removed" }
  }

  class
}

fn find(parsed: Rules, name: Str) -> Class? {
  u8(try parsed.classes.find_where(each => each is some(rule) and rule.name == name))
}

fn parse_class(text: Str) -> Class? { u8.of(try text.parse_digits(10)) }

fn parse_speck(text: Str) -> SpeckSize? { SpeckSize.of(try u8.of(try text.parse_digits(10))) }

fn parse_crop(whole_map: Str, zone: Str) -> Kind {
  :crop(parse_drift(whole_map), parse_drift(zone))
}

fn parse_drift(text: Str) -> Drift {
  drift = if text.strip_suffix("%") is some(number) {
    parse_share(number)
  } else {
    parse_cells(text)
  }

  drift else fail Mistake {
    message: "a drift is a count of cells, or from 0% to 100% with at most two decimal places",
  }
}

fn parse_share(text: Str) -> Drift? { :share(try BasisPoints.of((try Percent.read(text)).units)) }

fn parse_cells(text: Str) -> Drift? { :cells(try Size.of(try text.parse_digits(10))) }
