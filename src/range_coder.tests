import ./reference/range_coder as reference

fn encoded(answers: [Bool]) -> List<u8> {
  var encoder = Encoder {}, learned = odds.even_table(1)
  var batch = Answers { items: answers.map(is_yes => i32(Int(is_yes) - 1)), size: answers.size }
  batch.mark_repeats(1)
  odds.learn(edit learned, edit batch)
  encoder.put(batch)
  encoder.finish()
}

// Long runs push the odds to their ends, where the next answer is as unlikely as it can be.
test "decoding undoes encoding, and uses every byte" (runs: List<(Bool, u8)>) {
  answers = runs.flat_map(((is_yes, size)) => List.filled(Int(size) * Int(size) / 16 + 1, is_yes))
  bytes = encoded(answers)
  var decoder = Decoder(bytes), learned: Odds = 0
  for is_yes in answers { expect decoder.get(edit learned) == is_yes }
  expect decoder.is_at_end()
}

test "a sure answer is almost free, but a byte never holds more than its limit" {
  size = encoded(List.filled(20 * max_answers_per_byte, each(true, false))).size
  expect 20 < size < 40
}

test "both answers have room in the narrowest interval" (chance: u16) {
  for (answer, number) in [(i32(chance), 0x00ff_ffff), (~i32(chance), 0x0100_0000)] {
    var encoder = Encoder { interval: Interval { low: 0x00ff_ffff, span: 1 } }
    encoder.put(Answers { items: [answer], size: 1 })
    expect encoder.output.be32(0) == u32(number)
  }
}

test "the bytes are the reference's, through runs that make the odds sure" (
  runs: List<(Bool, u8)>,
) {
  answers = runs.flat_map(((is_yes, size)) => List.filled(Int(size) * Int(size) / 12 + 1, is_yes))
  var encoder = reference.Encoder(), learned = reference.Odds.even()
  for is_yes in answers { encoder.put(edit learned, is_yes) }
  expect encoded(answers) == encoder.finish()
}

test "input that runs out is refused" {
  bytes = encoded(List.filled_by(100, i => i % 2 == 0))
  read_all = {
    var decoder = Decoder(bytes[..each(0..bytes.size)]), learned: Odds = 0
    for _ in 0..100 { _ = decoder.get(edit learned) }
    true
  } catch OutOfInput(_) {
    false
  }

  expect not read_all
}
