// What a band's runs stand for.
part of bands

spec fn chunk_start(cells: [Class], size: Int, number: Int) -> Int {
  min(max(number * size, 0), cells.size)
}

spec fn chunk_of(cells: [Class], size: Int, number: Int) -> [Class] {
  start = chunk_start(cells, size, number)
  cells[start..max(start, chunk_start(cells, size, number + 1))]
}

spec fn are_bands_of(bands: [Band], cells: [Class], size: Int) -> Bool {
  every number, band in bands { band.holds(chunk_of(cells, size, number)) }
}

spec fn Band.holds(self, cells: [Class]) -> Bool {
  opaque

  match self {
    :runs(palette, runs) => spells(palette, palette_size, runs, cells)
    :cells(kept) => kept == cells
  }
}

// The place in the palette of each of a run's cells.
spec fn places_of(run: u8) -> [u8] { repeated_byte(run % palette_size, run / palette_size + 1) }

spec fn places_in(runs: [u8]) -> [u8] {
  opaque

  claim every place in result { place < palette_size }

  last = runs.last() else return []
  places_in(runs[..runs.size - 1]) + places_of(last)
}

// Whether the runs stand for these cells, by only the first `used` places of the palette.
spec fn spells(palette: [Class; palette_size], used: Int, runs: [u8], cells: [Class]) -> Bool {
  places_in(runs).size == cells.size
    and every at, place in places_in(runs) { place < used and palette[place] == cells[at] }
}

spec fn is_index_of(places: [u8; class_count], palette: [Class; palette_size], used: Int) -> Bool {
  used <= palette_size and every class, place in places {
    place == palette_size or (place < used and palette[place] == class)
  }
}

spec fn ends_run(cells: [Class], at: Int) -> Bool {
  0 <= at < min(cells.size, 64)
    and (cells.size <= 64 or at % longest_run == longest_run - 1 or cells[at] != cells[at + 1])
}

proof fn is_one_run(cells: [Class], start: Int, last: Int) {
  require 0 <= start <= last, ends_run(cells, last)
  require every at in start..last { not ends_run(cells, at) }
  decreases last - start
  claim start / longest_run == last / longest_run
  claim every at in start..last + 1 { cells[at] == cells[last] }

  if start < last { is_one_run(cells, start + 1, last) }
}

proof fn spells_one_more(
  palette: [Class; palette_size],
  used: Int,
  runs: [u8],
  cells: [Class],
  run: u8,
) {
  require spells(palette, used, runs, cells), run % palette_size < used
  claim spells(
    palette,
    used,
    runs + [run],
    cells + repeated_byte(palette[run % palette_size], run / palette_size + 1),
  )
}

proof fn area_of_run(class: Class, size: Int, other: Class) {
  require size >= 0
  claim area(repeated_byte(class, size), other) == if other == class { size } else { 0 }
}

proof fn bands_join(bands: [Band], cells: [Class], more: [Band], more_cells: [Class], size: Int) {
  require size > 0, cells.size == bands.size * size
  require are_bands_of(bands, cells, size), are_bands_of(more, more_cells, size)
  claim are_bands_of(bands + more, cells + more_cells, size)
}

proof fn whole_bands(count: Int, band_height: Int, height: Int, width: Int) {
  require band_height > 0, height >= 0, height % band_height == 0
  require (count - 1) * band_height < height <= count * band_height
  claim height * width == count * (band_height * width)
}
