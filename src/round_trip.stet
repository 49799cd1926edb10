// Joins the proofs about the packer's three passes to those about the unpacker. The program never
// calls this, but runs the same steps on each band of a map.
import ./grid { Class }
import ./model { Model }
import ./odds { Answers, Lesson }
import ./questions { Sheet }
import ./range_coder { Decoder, Encoder, Position }
import ./rows { NextRow, Rows, will_answer }

// Whether these rows, packed as one band, unpack to the same cells and use every byte.
pub fn holds(cell_model: Model, width: Size, cells: [Class]) -> Bool {
  require width > 0, cells.size % width == 0

  // Unpacking undoes packing.
  claim if sheet_of(cell_model, width, cells).is_in_model() { succeeds and result }

  spec sheet = sheet_of(cell_model, width, cells)
  file = pack(cell_model, width, cells)
  var window = Rows(cell_model, width), learned = odds.even_table(cell_model.context_count())
  var decoder = Decoder(file)
  for y in 0..cells.size / width {
    invariant if sheet.is_in_model() {
      window.is_padded()
        and window.strip() == sheet.strip(y)
        and will_answer(decoder, learned, sheet.answers_from(y))
    }

    spec next = NextRow { strip: sheet.strip(y + 1), rest: sheet.answers_from(y + 1) }
    proof questions.next_row(sheet, y)
    prove if sheet.is_in_model() {
      window.is_above(next.strip) and next.is_due(0, width, decoder, learned)
    }

    window.identify_next(edit decoder, edit learned)
    if window.last() != cells.chunk(y, width) { return false }
  }

  decoder.is_at_end()
}

spec fn sheet_of(cell_model: Model, width: Size, cells: [Class]) -> Sheet {
  Sheet { top: questions.blank_strip(cell_model, width), width, cells }
}

fn pack(cell_model: Model, width: Size, cells: [Class]) -> List<u8> {
  require width > 0
  spec sheet = sheet_of(cell_model, width, cells)
  spec lesson = Lesson {
    table: odds.even_table(cell_model.context_count()),
    asked: sheet.answers_from(0),
  }

  claim if sheet.is_in_model() {
    lesson.asked.size <= 1 << 48 and Position { size: 0 }.gives(result, lesson.chances())
  }

  var window = Rows(cell_model, width), learned = odds.even_table(cell_model.context_count())
  var answers = Answers {}, encoder = Encoder {}
  window.describe(cells, edit answers)
  proof if sheet.is_in_model() { questions.contexts_are_in_model(sheet, 0) }
  answers.mark_repeats(i32(learned.size - 1))
  odds.learn(edit learned, edit answers)
  prove if sheet.is_in_model() {
    answers.chances() == lesson.chances() and odds.are_chances(lesson.chances())
  }

  spec start = encoder.coded()
  encoder.put(answers)
  file = encoder.finish()
  proof if sheet.is_in_model() {
    range_coder.finished_file_gives(start, lesson.chances(), file)
  }

  file
}
