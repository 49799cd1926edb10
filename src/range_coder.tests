fn encoded(answers: [Bool]) -> List<u8> {
  var encoder = Encoder(), odds = Odds.even()
  for is_yes in answers { encoder.put(edit odds, is_yes) }
  encoder.finish()
}

// Long runs push the odds to their ends, where the next answer is as unlikely as it can be.
test "decoding undoes encoding, and uses every byte" (runs: List<(Bool, u8)>) {
  answers = runs.flat_map(((is_yes, size)) => List.filled(Int(size) * Int(size) / 16 + 1, is_yes))
  bytes = encoded(answers)
  var decoder = Decoder(bytes), odds = Odds.even()
  for is_yes in answers { expect decoder.get(edit odds) == is_yes }
  expect decoder.is_at_end()
}

test "a sure answer is almost free, but a byte never holds more than its limit" {
  size = encoded(List.filled(20 * max_answers_per_byte, each(true, false))).size
  expect 20 < size < 40
}

test "both answers have room in the narrowest interval" (odds: Odds) {
  expect Interval { low: 0x00ff_ffff, high: 0x0100_0000 }.split(odds) == 0x00ff_ffff
}

test "input that runs out is refused" {
  bytes = encoded(List.filled_by(100, i => i % 2 == 0))
  read_all = {
    var decoder = Decoder(bytes[..each(0..bytes.size)]), odds = Odds.even()
    for _ in 0..100 { _ = decoder.get(edit odds) }
    true
  } catch OutOfInput(_) {
    false
  }

  expect not read_all
}
