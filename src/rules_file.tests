const sample = """
  allow fallow -> rice cotton  # A class can be named before it's listed.
  allow rice -> fallow

  other 0 fallow
  crop 1 rice 2.5%
  crop 2 cotton 40 zone 5%
  warning 255 कीट
  """

test "each kind of line" {
  parsed = parse(sample)
  expect parsed.classes[0] == ClassRule { name: "fallow", kind: :other, may_become: [1, 2] }
  expect parsed.classes[1]
    == ClassRule { name: "rice", kind: :crop(:share(250), :share(250)), may_become: [0] }
  expect parsed.classes[2] == ClassRule { name: "cotton", kind: :crop(:cells(40), :share(500)) }
  expect parsed.classes[255] == ClassRule { name: "कीट", kind: :warning }
  expect parsed.classes.count(rule => rule is not none) == 4
}

test "a file saved on Windows reads the same" {
  expect parse("\u{feff}" + sample.replace("\n", "\r\n")) == parse(sample)
}

test "a permission goes one way, and doesn't chain" {
  parsed = parse(sample)
  expect parsed.permits(1, 0) and parsed.permits(0, 2)
  expect not parsed.permits(1, 2) and not parsed.permits(2, 0)
}

// Returns what's wrong with a line that's added to the sample.
fn mistake_in(line: Str) -> Text {
  _ = parse("{sample}\n{line}") catch e {
    expect e.line_number == 8
    return e.message
  }

  "nothing"
}

test "mistakes are named, with their line" {
  expect mistake_in("rice 1") == "expected crop, warning, other, allow, speck or sweep"
  expect mistake_in(
    "crop 3 wheat {each("", "zone 5", "2% zone", "2% 5%", "2% zones 5", "2 zone 5 zone 6")}"
  ) == "expected crop NUMBER NAME DRIFT [zone DRIFT]"
  expect mistake_in("other 3 sea zone 5") == "expected other NUMBER NAME"
  expect mistake_in("warning 3 blight zone 5") == "expected warning NUMBER NAME"
  expect mistake_in("allow rice ->") == "expected allow NAME -> NAME..."
  expect mistake_in("other 256 sea") == "256 isn't a number from 0 to 255"
  expect mistake_in("other 255 sea") == "class 255 is listed twice"
  expect mistake_in("other 7 rice") == "rice is listed twice"
  expect mistake_in("allow rice -> wheat") == "no class is named wheat"
  expect mistake_in(each("allow rice -> कीट", "allow कीट -> rice"))
    == "कीट is a warning, and warnings are never added or removed"
}

test "a drift that makes no sense is refused" {
  drift = each("-1", "1.5", "-1%", "100.01%", "0.001%", "%", "99999999999999999999")
  expect mistake_in("crop 3 wheat {drift}").starts_with("a drift is")
  expect mistake_in("crop 3 wheat 2% zone {drift}").starts_with("a drift is")
}

test "the size of a speck" {
  expect parse(sample).max_speck == 8
  expect parse("speck 255").max_speck == 255
  expect mistake_in(each("speck 0", "speck 256")) == "a speck has from 1 to 255 cells"
  expect parse("speck 1\nspeck 2") fails Invalid { line_number: 2, message: "speck is given twice" }
}

test "a sweep is from 1 to the size of a speck, wherever that's given" {
  expect parse(sample).sweep is none
  expect parse("sweep 1").sweep == 1 and parse("sweep 8").sweep == 8
  expect parse(each("sweep 255\nspeck 255", "speck 255\nsweep 255")).sweep == 255

  range = "sweep is from 1 to the size of a speck, which is"
  expect mistake_in("sweep {each("0", "9", "256", "-1", "1.5", "two")}") == "{range} 8"
  expect mistake_in("sweep 3\nspeck 2") == "{range} 2"
}

test "a sweep has one size, and is given once" {
  expect mistake_in(each("sweep", "sweep 1 2")) == "expected sweep CELLS"
  expect parse("sweep 1\nsweep 1") fails Invalid { line_number: 2, message: "sweep is given twice" }
}

fn written(drift: Drift) -> Text {
  match drift {
    :cells(cells) => "{cells}"
    :share(points) => "{points / 100}.{(points % 100).zero_pad(2)}%"
  }
}

fn declaration(class: Int, kind: Kind) -> Text {
  match kind {
    :crop(drift, zone) if drift == zone => "crop {class} c{class} {written(drift)}"
    :crop(drift, zone) => "crop {class} c{class} {written(drift)} zone {written(zone)}"
    :warning => "warning {class} c{class}"
    :other => "other {class} c{class}"
  }
}

// Every proof about the rules starts from what's read here.
test "any rules read back, in either order" (
  kinds: List<(Class, Kind)>,
  changes: List<(u8, u8)>,
  max_speck: SpeckSize,
  sweep: SpeckSize?,
) {
  var expected = Rules { classes: List.filled(class_count, none), max_speck }
  var lines: List<Text> = ["speck {max_speck}"], changeable = List<Class>(), permissions = ""
  if sweep is some(size) and size <= max_speck {
    expected.sweep = size
    lines.push("sweep {size}")
  }

  for (class, kind) in kinds {
    if expected.classes[class] is not none { continue }
    expected.classes[class] = ClassRule { name: "c{class}", kind }
    lines.push(declaration(class, kind))
    if kind is not :warning { changeable.push(class) }
  }

  for (a, b) in changes {
    if changeable.is_empty() { break }
    (from, to) = (changeable[Int(a) % changeable.size], changeable[Int(b) % changeable.size])
    if edit expected.classes[from] is some(rule) { rule.may_become.push(to) }
    permissions.add("allow c{from} -> c{to}\n")
  }

  expect parse("{lines.join("\n")}\n{permissions}") == expected
  expect parse(permissions + lines.reversed().join("\n")) == expected
}
