const sample = """
  allow fallow -> rice cotton  # A class can be named before it's listed.
  allow rice -> fallow

  other 0 fallow
  crop 1 rice 2.5%
  crop 2 cotton 40
  warning 255 कीट
  """

test "each kind of line" {
  parsed = parse(sample)
  expect parsed.classes[0] == ClassRule { name: "fallow", kind: :other, may_become: [1, 2] }
  expect parsed.classes[1] == ClassRule { name: "rice", kind: :crop(:share(250)), may_become: [0] }
  expect parsed.classes[2] == ClassRule { name: "cotton", kind: :crop(:cells(40)) }
  expect parsed.classes[255] == ClassRule { name: "कीट", kind: :warning }
  expect parsed.classes.count(rule => rule is not none) == 4
}

test "a file saved on Windows reads the same" {
  expect parse("\u{feff}" + sample.replace("\n", "\r\n")) == parse(sample)
}

test "a permission goes one way, and doesn't chain" {
  parsed = parse(sample)
  expect parsed.permits(1, 0) and parsed.permits(0, 2)
  expect not parsed.permits(1, 2) and not parsed.permits(2, 0)
}

// Returns what's wrong with a line that's added to the sample.
fn mistake_in(line: Str) -> Text {
  _ = parse("{sample}\n{line}") catch e {
    expect e.line_number == 8
    return e.message
  }

  "nothing"
}

test "mistakes are named, with their line" {
  expect mistake_in("rice 1") == "expected crop, warning, other, allow or speck"
  expect mistake_in("crop 3 wheat") == "expected crop NUMBER NAME DRIFT"
  expect mistake_in("allow rice ->") == "expected allow NAME -> NAME..."
  expect mistake_in("other 256 sea") == "256 isn't a number from 0 to 255"
  expect mistake_in("other 255 sea") == "class 255 is listed twice"
  expect mistake_in("other 7 rice") == "rice is listed twice"
  expect mistake_in("allow rice -> wheat") == "no class is named wheat"
  expect mistake_in(each("allow rice -> कीट", "allow कीट -> rice"))
    == "कीट is a warning, and warnings are never added or removed"
}

test "a drift that makes no sense is refused" {
  drift = each("-1", "1.5", "-1%", "100.01%", "0.001%", "%", "99999999999999999999")
  expect mistake_in("crop 3 wheat {drift}").starts_with("a drift is")
}

test "the size of a speck" {
  expect parse(sample).max_speck == 8
  expect parse("speck 255").max_speck == 255
  expect mistake_in(each("speck 0", "speck 256")) == "a speck has from 1 to 255 cells"
  expect parse("speck 1\nspeck 2") fails Invalid { line_number: 2, message: "speck is given twice" }
}
