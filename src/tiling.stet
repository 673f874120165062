// Cuts the map into square *tiles* of cells, each of which can be clustered by itself, and hashes
// the tiles into *piles*, which are the pieces of work for the cores.
//
// A tile is clustered along with its *margin*, the cells around it that other tiles own. The
// shelters there are its *guests*.
part proofs/tiling

import ./divisor { Dividend, Divisor, Quotient }
import ./geometry {
  Cell, Coordinate, Point, Radius, are_close, cell_of, cell_side, margin, max_millimeters,
}
import ./rules { Rules }
import ./vectors { Lane, lanes }

// How many cells there are across a tile and its margins, at most.
pub const max_extent = 512
pub const max_width = max_extent - 2 * margin

pub type Width = Int where 2 * margin <= it <= max_width
pub type PileBits = Int where 2 <= it <= 10

// Tiles are counted from beyond the map's corner, so that their indexes are never negative. That
// takes less than 2^50 mm, even with the largest radius.
type TileIndex = Quotient
type Length = Int where 0 <= it <= max_width * max_millimeters
pub data Tile { column: TileIndex, row: TileIndex }

// `span` is a tile's side in millimeters. Adding `bias` to a coordinate counts it from the outer
// edge of the first tile's margin.
pub type Tiling {
  pub readonly radius: Radius,
  pub readonly width: Width,
  pile_bits: PileBits,
  span: Length,
  overlap: Length where it <= 2 * margin * max_millimeters,
  bias: Int where 7 * max_millimeters <= it <= (1 << 50) - max_millimeters,
  by_span: Divisor,
}
  claim @span == @width * cell_side(@radius) and @by_span.value == @span
  claim @overlap == 2 * margin * cell_side(@radius) and @bias % cell_side(@radius) == 0
  claim @bias - max_millimeters >= @span

// Where a column or a row of tiles begins, with its margin.
pub spec fn Tiling.start_of(self, index: Int) -> Int { index * @span - @bias }

// Whether the point is in the tile or its margin.
pub spec fn Tiling.covers(self, tile: Tile, point: Point) -> Bool {
  0 <= point.x - @start_of(tile.column) < @span + @overlap
    and 0 <= point.y - @start_of(tile.row) < @span + @overlap
}

// Whether the point is at least this far inside the tile's border.
pub spec fn Tiling.is_inside(self, tile: Tile, point: Point, inset: Int) -> Bool {
  inset <= point.x - @start_of(tile.column) - @overlap / 2 < @span - inset
    and inset <= point.y - @start_of(tile.row) - @overlap / 2 < @span - inset
}

pub spec fn Tiling.owns(self, tile: Tile, point: Point) -> Bool { @is_inside(tile, point, 0) }

pub spec fn Tiling.is_corner(self, corner: Corner, tile: Tile) -> Bool {
  corner.x == @start_of(tile.column) and corner.y == @start_of(tile.row)
}

pub fn Tiling.new(radius: Radius, pile_bits: PileBits, width: Width = max_width) -> Tiling {
  claim never panics
  claim result.radius == radius and result.width == width

  side = cell_side(radius)
  span = width * side

  // The map's origin is in the middle of a tile. At a corner, a very large radius would make every
  // shelter a guest of three more.
  bias = (7 * max_millimeters).round_up(span) + (margin + width / 2) * side
  Tiling {
    radius,
    width,
    pile_bits,
    span,
    overlap: 2 * margin * side,
    bias,
    by_span: Divisor.new(span),
  }
}

pub fn Tiling.pile_count(self) -> Size { 1 << @pile_bits }

// The low two bits say whether the row and the column are odd. So tiles that touch are in different
// piles, and a pile has a shelter for only one tile.
pub inline fn Tiling.pile_of(self, tile: Tile) -> Size {
  claim result < @pile_count()
  claim result % 2 == tile.column % 2 and result / 2 % 2 == tile.row % 2

  // The factors are 2^32 over the plastic number and its square, which spread a grid evenly.
  hash = (u32.wrap(tile.column) *% 0xc13f_a9a9) +% (u32.wrap(tile.row) *% 0x91e1_0da5)
  Int(hash >> (32 - @pile_bits)) & ~3 | (2 * (tile.row & 1) + (tile.column & 1))
}

// Whether the pile has a tile that needs the point.
pub spec fn Tiling.is_for_pile(self, pile: Int, point: Point) -> Bool {
  opaque

  any tile: Tile { @covers(tile, point) and @pile_of(tile) == pile }
}

// Returns the piles of the tile that owns the point, and of the three or fewer where it's a guest.
// The pile whose low two bits are k is at k.
pub inline fn Tiling.piles_for(self, point: Point) -> [Size?; 4] {
  claim every pile: Size { @is_for_pile(pile, point) == (result[pile % 4] == pile) } by {
    a_pile_has_one_tile_for(self, pile, point)
  }

  claim every k, pile in result {
    if pile is some(number) { number % 4 == k }
  }

  (first, last) = (@first_tile(point), @last_tile(point))
  var piles: [Size?; 4] = [none; 4]
  for k in 0..4 {
    tile = last.or_earlier_in(k)
    if tile.column >= first.column and tile.row >= first.row { piles[k] = @pile_of(tile) }
  }

  piles
}

// Of the tiles that cover the point, returns the one that's in this pile.
pub inline fn Tiling.tile_in(self, pile: Size, point: Point) -> Tile {
  claim every tile: Tile {
    if @covers(tile, point) and @pile_of(tile) == pile { result == tile }
  }

  @last_tile(point).or_earlier_in(pile)
}

// The same, given the point's last tile.
pub inline fn Tile.or_earlier_in(self, pile: Size) -> Tile {
  claim 0 <= @column - result.column <= 1 and result.column % 2 == pile % 2
  claim 0 <= @row - result.row <= 1 and result.row % 2 == pile / 2 % 2

  Tile { column: @column - ((@column ^ pile) & 1), row: @row - ((@row ^ (pile >> 1)) & 1) }
}

inline fn Tiling.first_tile(self, point: Point) -> Tile {
  claim never panics

  start = @bias - @overlap
  Tile { column: @by_span.divide(point.x + start), row: @by_span.divide(point.y + start) }
}

inline fn Tiling.last_tile(self, point: Point) -> Tile {
  claim never panics
  claim result.column > 0 and result.row > 0
  claim @is_last(result.column, point.x) and @is_last(result.row, point.y)

  Tile { column: @by_span.divide(point.x + @bias), row: @by_span.divide(point.y + @bias) }
}

// Whether this is the last column of tiles that covers an x, or the last row for a y.
pub spec fn Tiling.is_last(self, index: Int, at: Int) -> Bool { 0 <= at - @start_of(index) < @span }

// Returns the columns of the last tiles of eight xs, or the rows for eight ys.
pub inline fn Tiling.last_indexes(self, at: pure fn(Lane) -> Coordinate) -> [TileIndex; lanes] {
  claim every k in 0..lanes { @is_last(result[k], at(k)) }

  var dividends: [Dividend; lanes] = [0; lanes]
  for k in 0..lanes { dividends[k] = at(k) + @bias }
  @by_span.divide_lanes(dividends)
}

// Given the point's last tile, says whether that's its first too, so that it's no tile's guest.
pub inline fn Tiling.is_only_in(self, last: Tile, point: Point) -> Bool {
  proved require @is_last(last.column, point.x) and @is_last(last.row, point.y)
  claim result == (@first_tile(point) == last)

  (point.x + @bias -% last.column *% @span >= @overlap)
    & (point.y + @bias -% last.row *% @span >= @overlap)
}

// A place in millimeters, which may be off the map.
pub data Corner { x: Far, y: Far }
type Far = Int where -(1 << 53) <= it <= 1 << 53

// Returns the lower corner of the tile's margin.
pub fn Tiling.corner_of(self, tile: Tile) -> Corner {
  claim @is_corner(result, tile)

  Corner { x: tile.column * @span - @bias, y: tile.row * @span - @bias }
}

// Returns the left, the bottom and the side of the square whose points have a depth of at least the
// radius, and so have no neighbors in other tiles.
pub inline fn Tiling.interior(self, corner: Corner) -> (Int, Int, Size) {
  claim every point: Point {
    (@depth(corner, point) >= @radius)
      == (0 <= point.x - result.0 < result.2 and 0 <= point.y - result.1 < result.2)
  }

  inset = @overlap / 2 + @radius
  (corner.x + inset, corner.y + inset, @span - 2 * @radius)
}

// How many millimeters inside the tile's border the point is. It's negative for a guest.
pub inline fn Tiling.depth(self, corner: Corner, point: Point) -> Int {
  claim every tile: Tile {
    if @is_corner(corner, tile) {
      @is_inside(tile, point, result) and not @is_inside(tile, point, result + 1)
    }
  }

  (x, y) = (point.x - corner.x - @overlap / 2, point.y - corner.y - @overlap / 2)
  min(min(x, y), @span - 1 - max(x, y))
}

pub fn Tiling.owner_of(self, cell: Cell) -> Tile {
  side = cell_side(@radius)
  start = @bias - @overlap / 2
  Tile {
    column: @by_span.divide(cell.column * side + start),
    row: @by_span.divide(cell.row * side + start),
  }
}

// Returns the pile of the tile that owns the point.
pub inline fn Tiling.home_pile(self, point: Point) -> Size {
  @pile_of(@owner_of(cell_of(point, @radius)))
}
