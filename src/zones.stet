// Which zone each cell of a map is in.
import ./bands { BandedMap }
import ./grid { Areas, Class, Zone, class_count, no_zone }

pub type Zones {
  pub readonly cells: List<u8>,  // by the cell's index, or empty if the map wasn't given any zones
  pub readonly highest: u8,
}
  claim every zone in @cells { zone <= @highest }

pub fn Zones.new(take cells: List<u8> = []) -> Zones {
  claim result.cells == old cells

  var highest: u8 = 0
  for zone in cells { highest = max(highest, zone) }
  Zones { cells, highest }
}

// Whether these can be the map's zones. If none were given, they suit any map.
pub fn Zones.suit(self, map: BandedMap) -> Bool {
  @cells.is_empty() or @cells.size == map.width * map.height
}

// Whether any cell is in a zone. Zones that were given may still leave every cell in none.
pub fn Zones.cover_any_cell(self) -> Bool { @highest != no_zone }

// Returns the areas in each zone, by its number. Those of the other cells are at `no_zone`.
pub fn Zones.areas(self, map: BandedMap) -> List<Areas> {
  if not @cover_any_cell() { return [] }

  var areas: List<Areas> = List.filled(Int(@highest) + 1, [0; class_count]), cells = List<Class>()
  for band in 0..map.band_count() {
    map.read_band(band, edit cells)
    for at, zone in @cells[map.first_cell(band)..][..cells.size] { areas[zone][cells[at]] += 1 }
  }

  areas
}

// How many of a speck's cells are in one zone.
pub data Share { zone: Zone, size: u8 }

// A speck's share in each zone that it has cells in.
pub type Shares { pub readonly items: List<Share> }
  claim @items.all_distinct(share => share.zone)

pub fn Shares.new() -> Shares { Shares { items: [] } }

pub fn Shares.clear(edit self) { @items.clear() }

// Counts one more cell, unless it's in no zone.
pub fn Shares.add(edit self, zone: u8) {
  if zone == no_zone { return }
  if @items.find_where(share => share.zone == zone) is some(at) {
    @items[at].size += 1
  } else {
    @items.push(Share { zone, size: 1 })
  }
}
