// Audits what a phone will see, by unpacking the file in sections, on all cores.
//
// Nothing is assumed of the packer's bookmarks. The first section starts as a phone does, and each
// has to end in exactly the state that the next starts in.
import parallel
import ./audit { Audit }
import ./bands
import ./grid { Class }
import ./history { Version }
import ./packed { Unpacker, leads_to }
import ./packer { Packing }

// Returns none if the file doesn't unpack to the version that was packed.
pub fn audit_file(packing: Packing, version: Version) -> Audit? {
  // It compares each cell of the original, once, with the map that's unpacked from the start.
  claim if result is some(whole) {
    whole.original == version.original.cells
      and whole.shipped == version.all_cells()
      and packed.unpacked(packing.file) == some((version.original.width, whole.shipped))
  }

  phone = Unpacker(packing.file) catch _ { return none }
  count = packing.bookmarks.size
  if phone.width != version.original.width or count == 0 { return none }

  parts = parallel.filled_by(count, section => audit_section(packing, version, section))
  var whole = Audit()
  for section, part in parts {
    invariant whole.original == version.original.cells_in(0, first_band(packing, version, section))
    invariant whole.shipped == version.cells_in(0, first_band(packing, version, section))
    invariant leads_to(phone.remaining(), whole.shipped, cells_from(packing, version, section))

    prove identical(part, audit_section(packing, version, section))
    whole.join(try part)
    proof history.cells_join(
      version,
      0,
      first_band(packing, version, section),
      first_band(packing, version, section + 1),
    )
  }

  whole
}

fn audit_section(packing: Packing, version: Version, section: Size) -> Audit? {
  require section < packing.bookmarks.size
  claim if result is some(part) {
    (low, high) = (first_band(packing, version, section), first_band(packing, version, section + 1))
    low <= high
      and part.original == version.original.cells_in(low, high)
      and part.shipped == version.cells_in(low, high)
  }

  claim if result is some(part) {
    later = cells_from(packing, version, section + 1)
    leads_to(cells_from(packing, version, section), part.shipped, later)
  }

  (first, end) = (first_band(packing, version, section), first_band(packing, version, section + 1))
  if first > end { return none }
  var unpacker = try unpacker_at(packing, version, section)
  compared = try unpack_and_audit(edit unpacker, version, first, end)
  is_joined = if section + 1 < packing.bookmarks.size {
    unpacker == try unpacker_at(packing, version, section + 1)
  } else {
    unpacker.rows_left == 0
  }

  if is_joined { compared } else { none }
}

fn unpack_and_audit(edit unpacker: Unpacker, version: Version, first: Size, end: Size) -> Audit? {
  require first <= end
  claim if result is some(part) {
    part.original == version.original.cells_in(first, end)
      and part.shipped == version.cells_in(first, end)
      and leads_to((old unpacker).remaining(), part.shipped, unpacker.remaining())
  }

  map = version.original
  var compared = Audit(), shipped = List<Class>(), cells = List<Class>()
  for band in first..end {
    invariant compared.original == map.cells_in(first, band)

    // What has been compared, and what's left to unpack, make up what was left at the start.
    invariant leads_to((old unpacker).remaining(), compared.shipped, unpacker.remaining())

    _ = unpacker.next_band(map.band_height, edit shipped) catch _ { return none }
    cells = try version.band(band)
    if shipped != cells { return none }
    map.read_band(band, edit cells)
    compared.compare(cells, shipped)
  }

  compared
}

// After the last section, this is the number of bands.
fn first_band(packing: Packing, version: Version, section: Size) -> Size {
  if section == 0 { return 0 }
  packing.bookmarks.get(section)?.band else version.original.band_count()
}

fn unpacker_at(packing: Packing, version: Version, section: Size) -> Unpacker? {
  from packing

  claim if section == 0 and Unpacker(packing.file) returns phone { result == phone }

  var unpacker = Unpacker(packing.file) catch _ { return none }
  if section == 0 { return unpacker }

  bookmark = packing.bookmarks[section]
  var above = List<Class>(), cells = List<Class>()
  for band in max(bookmark.band - 2, 0)..bookmark.band {
    version.read_band(band, edit cells)
    above.extend(cells)
  }

  y = bookmark.band * version.original.band_height
  unpacker.jump(y, above, bookmark.position, bookmark.learned) catch _ { return none }
  unpacker
}

// The cells that are unpacked from the start of a section to the end of the file.
spec fn cells_from(packing: Packing, version: Version, section: Size) -> List<Class>? {
  if section >= packing.bookmarks.size { return some([]) }
  (try unpacker_at(packing, version, section)).remaining()
}
