// Sorts a pile by tile, through a hash table of its tiles.
import ./batch { Shelter }
import ./geometry { Coordinate, Point }
import ./packing { Origin, Page, page_size }
import ./piles { Pile }
import ./scratch { make_room }
import ./tile_table { TileTable, hash_of }
import ./tiling { Tile, Tiling }
import ./vectors { lanes }

// The shelters and guests of one tile, a field at a time.
pub data Residents { xs: [Coordinate], ys: [Coordinate], serials: [Size] }
  where ys.size == xs.size, serials.size == xs.size

pub inline fn Residents.count(self) -> Size { @xs.size }

pub inline fn Residents.point(self, i: Int) -> Point { Point { x: @xs[i], y: @ys[i] } }

pub spec fn Residents.point_or_origin(self, i: Int) -> Point {
  Point { x: @xs.get(i) else 0, y: @ys.get(i) else 0 }
}

pub spec fn Residents.points(self) -> [Point] {
  claim result.size == @xs.size and every i, point in result { point == @point_or_origin(i) }

  range_list(0, @xs.size).map(i => @point_or_origin(i))
}

pub inline fn Residents.get(self, i: Int) -> Shelter {
  Shelter { point: @point(i), serial: @serials[i] }
}

// Sorts a pile by tile. Its lists are used again for each pile, and only grow. The residents of
// tiles[t] are from starts[t] to starts[t + 1].
pub type PileSorter {
  pub readonly tiles: List<Tile> = [],
  starts: List<Size> = [],
  xs: List<Coordinate> = [],
  ys: List<Coordinate> = [],
  serials: List<Size> = [],
  tile_numbers: List<Size> = [],
}

pub fn PileSorter.new() -> PileSorter { PileSorter {} }

pub fn PileSorter.residents(self, tile: Int) -> Residents {
  (start, end) = (@starts[tile], @starts[tile + 1])
  Residents { xs: @xs[start..end], ys: @ys[start..end], serials: @serials[start..end] }
}

pub fn PileSorter.sort(edit self, take pile: Pile, number: Size, tiling: Tiling, origin: Origin) {
  in_pages = pile.pages.size * page_size
  count = pile.count()
  make_room(edit @tile_numbers, count, 0)
  edit tile_numbers = @tile_numbers[..count]
  var table = TileTable.new()
  number_tiles(pile.pages, number, tiling, origin, edit table, edit tile_numbers)
  for i, shelter in pile.rest {
    tile = tiling.tile_in(number, shelter.point)
    tile_numbers[in_pages + i] = table.number_of(tile, hash_of(tile))
  }

  // This is a counting sort. Each entry moves from the end of its tile down to the start.
  @tiles = table.tiles
  @starts = List.filled(@tiles.size + 1, 0)
  edit starts = @starts[..]
  for tile in tile_numbers { starts[tile] += 1 }
  for tile in 1..starts.size { starts[tile] += starts[tile - 1] }
  make_room(edit @xs, count, 0)
  make_room(edit @ys, count, 0)
  make_room(edit @serials, count, 0)
  scatter(
    pile,
    origin,
    tile_numbers,
    edit starts,
    edit @xs[..count],
    edit @ys[..count],
    edit @serials[..count],
  )
}

simd fn scatter(
  pile: Pile,
  origin: Origin,
  tiles: [Size],
  edit ends: [Size],
  edit xs: [Coordinate],
  edit ys: [Coordinate],
  edit serials: [Size],
) {
  require ys.size == xs.size, serials.size == xs.size

  var i = 0
  pile.each(origin, shelter => {
    at = ends[tiles[i]] - 1
    (xs[at], ys[at], serials[at]) = (shelter.point.x, shelter.point.y, shelter.serial)
    ends[tiles[i]] = at
    i += 1
  })
}

simd fn number_tiles(
  pages: [Box<Page>],
  pile: Size,
  tiling: Tiling,
  origin: Origin,
  edit table: TileTable,
  edit numbers: [Size],
) {
  var columns = [0; page_size]
  var rows = [0; page_size]
  var hashes = [u64(0); page_size]
  for p, page in pages {
    later = pages.get(p + 2) else page
    for at in 0..packing.page_size by lanes {
      later.positions.prefetch(at)
      later.tags.prefetch(at)
      last_columns = tiling.last_indexes(k => origin.point_of(page.positions[at + k]).x)
      last_rows = tiling.last_indexes(k => origin.point_of(page.positions[at + k]).y)
      for k in 0..lanes {
        tile = Tile { column: last_columns[k], row: last_rows[k] }.or_earlier_in(pile)
        (columns[at + k], rows[at + k], hashes[at + k]) = (tile.column, tile.row, hash_of(tile))
      }
    }

    for i, edit number in numbers.chunk(p, page_size) {
      number = table.number_of(Tile { column: columns[i], row: rows[i] }, hashes[i])
    }
  }
}
