// Why the tiles can be clustered one at a time, and then joined.
part of tiling

// The tiles that cover a point are exactly those from its first to its last.
pub proof fn covering_tiles_are_a_range(tiling: Tiling, tile: Tile, point: Point) {
  claim tiling.covers(tile, point)
    == (tiling.first_tile(point).column <= tile.column <= tiling.last_tile(point).column
      and tiling.first_tile(point).row <= tile.row <= tiling.last_tile(point).row)
}

// So a shelter is counted once. Its owner is found from its cell.
pub proof fn a_point_has_one_owner(tiling: Tiling, tile: Tile, point: Point) {
  claim tiling.owns(tile, point) == (tile == tiling.owner_of(cell_of(point, tiling.radius)))
  claim if tiling.owns(tile, point) { tiling.covers(tile, point) }

  cell_has_one_owner(tiling, tile.column, point.x)
  cell_has_one_owner(tiling, tile.row, point.y)
}

proof fn cell_has_one_owner(tiling: Tiling, index: Int, at: Int) {
  spec side = cell_side(tiling.radius)
  claim (0 <= at - tiling.start_of(index) - tiling.overlap / 2 < tiling.span)
    == (index
      == (at.floor_div(side) * side + tiling.bias - tiling.overlap / 2).floor_div(tiling.span))

  first = index * tiling.width - tiling.bias / side + margin
  prove tiling.start_of(index) + tiling.overlap / 2 == first * side
  prove (first * side <= at) == (first <= at.floor_div(side))
  prove (at < (first + tiling.width) * side) == (at.floor_div(side) < first + tiling.width)
}

// So a tile can tell which of its shelters are cores, and which of their neighbors are.
pub proof fn second_neighbors_are_covered(
  tiling: Tiling,
  tile: Tile,
  a: Point,
  b: Point,
  c: Point,
) {
  require tiling.owns(tile, a), are_close(a, b, tiling.radius), are_close(b, c, tiling.radius)
  claim tiling.covers(tile, b) and tiling.covers(tile, c)

  geometry.close_points_are_near(a, b, tiling.radius)
  geometry.close_points_are_near(b, c, tiling.radius)
}

// A tile never takes a shelter for a core when it isn't one on the whole map, and it misses none
// within the radius of its own shelters.
pub proof fn a_tile_sees_the_true_cores(
  tiling: Tiling,
  tile: Tile,
  map: Rules,
  own: Point,
  other: Point,
) {
  require map.radius == tiling.radius

  spec local = Rules { ..map, points: map.points.filter(point => tiling.covers(tile, point)) }
  claim if local.is_core(other) { map.is_core(other) }
  claim if tiling.owns(tile, own) and are_close(own, other, map.radius) {
    local.is_core(other) == map.is_core(other)
  }

  if tiling.owns(tile, own) and are_close(own, other, map.radius) {
    second_neighbors_are_covered(tiling, tile, own, other, other)
    prove every point in map.points {
      if are_close(other, point, map.radius) { tiling.covers(tile, point) }
    }
  }
}

// So if two cores are neighbors across a border, each is in both tiles' seams.
pub proof fn neighbors_across_a_border_are_near_it(
  tiling: Tiling,
  tile: Tile,
  own: Point,
  guest: Point,
) {
  require tiling.owns(tile, own), not tiling.owns(tile, guest), are_close(own, guest, tiling.radius)
  claim not tiling.is_inside(tile, own, tiling.radius)
  claim tiling.is_inside(tile, guest, -tiling.radius)

  geometry.close_points_are_near(own, guest, tiling.radius)
}

// So a core that a tile notes as a guest is noted by its owner too.
pub proof fn guests_are_near_their_own_border(
  tiling: Tiling,
  host: Tile,
  owner: Tile,
  point: Point,
) {
  require host != owner, tiling.is_inside(host, point, -tiling.radius)
  claim not tiling.is_inside(owner, point, tiling.radius)
}

// So a pile never has a shelter twice.
pub proof fn tiles_that_share_a_point_are_in_different_piles(
  tiling: Tiling,
  a: Tile,
  b: Tile,
  point: Point,
) {
  require tiling.covers(a, point), tiling.covers(b, point), a != b
  claim tiling.pile_of(a) != tiling.pile_of(b)

  covering_tiles_touch(tiling, a, point)
  covering_tiles_touch(tiling, b, point)
}

// So dividing from a tile's corner finds the cells of `cell_of`, and they fit in a CellTable.
pub proof fn cells_count_from_the_corner(tiling: Tiling, tile: Tile, corner: Corner, point: Point) {
  require tiling.is_corner(corner, tile), tiling.covers(tile, point)

  spec side = cell_side(tiling.radius)
  claim corner.x % side == 0 and corner.y % side == 0
  claim (point.x - corner.x) / side == cell_of(point, tiling.radius).column - corner.x / side
  claim (point.y - corner.y) / side == cell_of(point, tiling.radius).row - corner.y / side
  claim 0 <= (point.x - corner.x) / side < max_extent
    and 0 <= (point.y - corner.y) / side < max_extent
}

proof fn covering_tiles_touch(tiling: Tiling, tile: Tile, point: Point) {
  require tiling.covers(tile, point)
  claim 0 <= tiling.last_tile(point).column - tile.column <= 1
  claim 0 <= tiling.last_tile(point).row - tile.row <= 1
}

// The pile of the point's tile whose row and column are odd or even as these two bits say.
spec fn Tiling.pile_with(self, bits: Size, point: Point) -> Size? {
  tile = @last_tile(point).or_earlier_in(bits)
  if tile.column >= @first_tile(point).column and tile.row >= @first_tile(point).row {
    @pile_of(tile)
  } else {
    none
  }
}

proof fn a_pile_has_one_tile_for(tiling: Tiling, pile: Size, point: Point) {
  claim tiling.is_for_pile(pile, point) == (tiling.pile_with(pile % 4, point) == pile)

  found = tiling.last_tile(point).or_earlier_in(pile % 4)
  covering_tiles_are_a_range(tiling, found, point)
  prove every tile: Tile {
    if tiling.covers(tile, point) and tiling.pile_of(tile) == pile { tile == found }
  } by {
    covering_tiles_touch(tiling, tile, point)
  }
}

// So a point that's no tile's guest goes to just one pile.
pub proof fn an_inner_point_has_one_pile(tiling: Tiling, last: Tile, point: Point) {
  require tiling.is_last(last.column, point.x),
    tiling.is_last(last.row, point.y),
    tiling.is_only_in(last, point)
  claim every pile: Size {
    tiling.is_for_pile(pile, point) == (pile == tiling.pile_of(last))
  }
}
