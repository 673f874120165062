// The cells between the dense ones. Their spots are taken in *strips* of up to 16, one in each
// lane, and a whole strip is compared with one spot near it at a time.
part of dbscan

import ./residents { Residents }

// The lanes of a strip that aren't cores, but may have neighbors.
type Loose { strip: Run, lanes: u16 }

simd fn Clusterer.label_sparse_cells(edit self, shelters: Residents) {
  proved require @is_ready(shelters)
  claim are_strips(@loose, shelters.count())

  @loose.clear()
  var start: Size = 0
  for i in 0..=@dense.size {
    after = if i < @dense.size {
      @grid.spots_of(@dense[i])
    } else {
      Run { start: shelters.count(), end: shelters.count() }
    }

    for at in start..after.start by spots_at_once {
      @label_strip(shelters, Run { start: at, end: min(at + spots_at_once, after.start) })
    }

    start = after.end
  }
}

simd fn Clusterer.label_strip(edit self, shelters: Residents, strip: Run) {
  proved require is_strip(@grid, shelters, strip)
  proved require are_strips(@loose, shelters.count())
  claim are_strips(@loose, shelters.count())

  near = @grid.spots_near(shelters, strip)
  if near.sum(run => run.size()) < @min_shelters {
    return @loose.push(Loose { strip, lanes: first_lanes(strip.size()) })
  }

  counts = @candidates.find(@grid, shelters, @spot_labels, strip, near)
  own = first_lanes(strip.size())
  cores = own & masks.bitmask_x16(k => counts[k] >= @min_shelters)
  lanes = own & ~cores & masks.bitmask_x16(k => counts[k] > 1)
  if lanes != 0 { @loose.push(Loose { strip, lanes }) }

  var waiting = cores
  while waiting != 0 {
    (joined, label) = @candidates.join_some(waiting, cores, edit @sets)
    fill_lanes(edit @spot_labels, strip.start, joined, label)
    waiting &= ~joined
  }

  // Only dense cells look at the labels of cells.
  if @dense.is_empty() { return }
  for k in lanes_in(cores) {
    @cell_labels[@grid.cell_at(shelters, strip.start + k)] = @spot_labels[strip.start + k]
  }
}

// If all the cores near an edge are in one group, it doesn't matter which is nearest.
simd fn Clusterer.place_sparse_edges(self, shelters: Residents, edit places: [Place]) {
  proved require @grid.holds(shelters) and are_strips(@loose, shelters.count())

  limit = @grid.maybe_close
  for loose in @loose {
    near = @grid.spots_near(shelters, loose.strip)
    (xs, ys) = (row_at(@grid.xs, loose.strip.start), row_at(@grid.ys, loose.strip.start))
    var least = [unlabeled_core; spots_at_once], greatest = [no_label; spots_at_once]
    var sure = [no_label; spots_at_once]
    for run in near {
      for at in run.start..run.end by spots_at_once {
        for c in lanes_in(differing(@spot_labels, at, no_label) & first_lanes(run.end - at)) {
          squares = squared_distances(xs, ys, @grid.xs[at + c], @grid.ys[at + c])
          label = @spot_labels[at + c]
          for k in 0..spots_at_once {
            least[k] = if squares[k] <= limit { min(least[k], label) } else { least[k] }
            greatest[k] = if squares[k] <= limit { max(greatest[k], label) } else { greatest[k] }
            sure[k] = if squares[k] <= @grid.surely_close { label } else { sure[k] }
          }
        }
      }
    }

    is_plain = masks.bitmask_x16(k => (least[k] == greatest[k]) & (sure[k] != no_label))
    reached = loose.lanes & masks.bitmask_x16(k => greatest[k] != no_label)
    for k in lanes_in(reached & is_plain) {
      places[@grid.sources[loose.strip.start + k]] = @edge_of(least[k])
    }

    for k in lanes_in(reached & ~is_plain) {
      @place_at_nearest(shelters, loose.strip.start + k, edit places)
    }
  }
}
