// Rows of 16 numbers, one for each of some spots, and masks with a bit for each lane of a row.

pub const spots_at_once = 16

pub inline fn row_at<T: Plain>(items: [T], at: Int) -> [T; spots_at_once] {
  claim 0 <= at <= items.size - spots_at_once
  claim every k in 0..spots_at_once { identical(result[k], items[at + k]) }

  some_items = items[at..at + spots_at_once]
  var row = [some_items[0]; spots_at_once]
  for k in 0..spots_at_once { row[k] = some_items[k] }
  row
}

pub inline fn store_row<T: Plain>(edit items: [T], at: Int, row: [T; spots_at_once]) {
  claim 0 <= at <= items.size - spots_at_once
  claim every i, item in items {
    identical(item, if at <= i < at + spots_at_once { row[i - at] } else { old items[i] })
  }

  edit some_items = items[at..at + spots_at_once]
  for k in 0..spots_at_once { some_items[k] = row[k] }
}

// Sets the items from `at` that are in the mask.
pub inline fn fill_lanes(edit items: [u32], at: Int, mask: u16, item: u32) {
  claim 0 <= at <= items.size - spots_at_once
  claim every i in 0..items.size {
    items[i] == if has_bit(mask, i - at) { item } else { old items[i] }
  }

  var row = row_at(items, at)
  for k in 0..spots_at_once {
    row[k] = if (u32(mask) >> k) & 1 == 1 { item } else { row[k] }
  }

  store_row(edit items, at, row)
}

// Has them all if `count` is more than a row.
pub inline fn first_lanes(count: Size) -> u16 {
  claim every k in 0..spots_at_once { has_bit(result, k) == (k < count) }

  u16((u32(1) << min(count, spots_at_once)) - 1)
}

pub spec fn is_within(mask: u16, count: Int) -> Bool {
  every k in 0..spots_at_once {
    if has_bit(mask, k) { k < count }
  }
}
