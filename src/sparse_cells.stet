// The cells between the dense ones. Their spots are taken in *strips* of up to 16, one in each
// lane, and a whole strip is compared with one spot near it at a time.
part of dbscan

import ./residents { Residents }

// The lanes of a strip that aren't cores, but may have neighbors.
type Loose { strip: Run, lanes: u16 }

simd fn Clusterer.label_sparse_cells(edit self, shelters: Residents) {
  proved require @is_ready(shelters) and every spot in 0..shelters.count() { not @is_labeled(spot) }
  claim @has_same_tile(old self)
  claim @is_swept(shelters, shelters.count())

  @loose.clear()
  var start: Size = 0
  for i in 0..@dense.size {
    invariant @has_same_tile(old self) and @is_swept(shelters, start)
    invariant start == if i == 0 { 0 } else { @grid.start_of(@dense[i - 1] + 1) }

    crowd = @grid.spots_of(@dense[i])
    @label_run(shelters, Run { start, end: crowd.start })
    start = crowd.end
  }

  @label_run(shelters, Run { start, end: shelters.count() })
}

inline fn Clusterer.label_run(edit self, shelters: Residents, run: Run) {
  proved require @grid.holds(shelters)
    and run.start <= run.end <= shelters.count()
    and @is_swept(shelters, run.start)
  claim @has_same_tile(old self)
  claim @is_swept(shelters, run.end)

  for at in run.start..run.end by spots_at_once {
    @label_strip(shelters, Run { start: at, end: min(at + spots_at_once, run.end) })
  }
}

simd fn Clusterer.label_strip(edit self, shelters: Residents, strip: Run) {
  proved require is_strip(@grid, shelters, strip) and @is_swept(shelters, strip.start)
  claim @has_same_tile(old self)
  claim @is_swept(shelters, strip.end)

  cores = @find_strip_cores(shelters, strip)
  if cores == 0 { return }
  @label_cores(shelters, strip, cores)

  prove every spot in 0..shelters.count() {
    if spot < strip.start {
      @label_of(spot) == (old self).label_of(spot)
    } else {
      @is_labeled(spot) == has_bit(cores, spot - strip.start)
    }
  }

  prove @dense.is_empty() or @has_cell_labels(strip.start)

  // Only dense cells look at the labels of cells.
  if not @dense.is_empty() { @label_cells(shelters, strip, cores) }
}

// Returns the lanes that are cores, and sets the others aside.
simd fn Clusterer.find_strip_cores(edit self, shelters: Residents, strip: Run) -> u16 {
  proved require is_strip(@grid, shelters, strip) and @are_loose(shelters)
  claim identical(self, Clusterer { ..old self, candidates: @candidates, loose: @loose })
  claim @are_loose(shelters) and every loose in old @loose { @loose.has(loose) }
  claim is_within(result, strip.size())
    and (result == 0 or @candidates.are_for(@grid, shelters, @spot_labels, strip))
  claim every spot in strip.start..strip.end {
    has_bit(result, spot - strip.start) == @is_core(shelters, spot)
      and (@is_core(shelters, spot) or @is_set_aside(shelters, spot))
  }

  (own, near) = (first_lanes(strip.size()), @grid.spots_near(shelters, strip))
  if near.sum(run => run.size()) < @min_shelters {
    proof few_spots_have_no_core(@grid, shelters, @min_shelters, strip, near)
    @loose.push(Loose { strip, lanes: own })
    return 0
  }

  counts = @candidates.find(@grid, shelters, @spot_labels, strip, near)
  cores = own & masks.bitmask_x16(k => counts[k] >= @min_shelters)
  lanes = own & ~cores & masks.bitmask_x16(k => counts[k] > 1)
  prove every spot in strip.start..strip.end {
    k = spot - strip.start
    has_bit(cores, k) == @is_core(shelters, spot)
      and if has_bit(lanes, k) {
        not has_bit(cores, k)
      } else {
        has_bit(cores, k) or is_alone(@grid, shelters, spot)
      }
  } by {
    cores_have_enough(@grid, shelters, @min_shelters, spot)
  }

  if lanes != 0 { @loose.push(Loose { strip, lanes }) }

  cores
}

simd fn Clusterer.label_cores(edit self, shelters: Residents, strip: Run, cores: u16) {
  proved require is_strip(@grid, shelters, strip)
    and @candidates.are_for(@grid, shelters, @spot_labels, strip)
  proved require @is_sound(shelters) and @is_complete(shelters) and is_within(cores, strip.size())
  proved require every spot in strip.start..shelters.count() { not @is_labeled(spot) }
  proved require every spot in strip.start..strip.end {
    has_bit(cores, spot - strip.start) == @is_core(shelters, spot)
  }

  claim identical(self, Clusterer { ..old self, sets: @sets, spot_labels: @spot_labels })
  claim @is_sound(shelters) and @is_complete(shelters) and @sets.extends(old @sets)
  claim has_new_labels(@spot_labels, old @spot_labels, strip, cores, 0)

  spec chains = range_list(0, spots_at_once).map(k => @chain_of(shelters, strip.start + k))

  proof candidates.cores_are_joinable(
    @candidates, @grid, shelters, @spot_labels, strip, cores, @sets, chains,
  )
  var waiting = cores
  while waiting != 0 {
    // No waiting core is close to one of the strip's that already has its label.
    invariant @candidates.is_closed(waiting, cores)
    invariant has_new_labels(@spot_labels, old @spot_labels, strip, cores, waiting)

    spec before = self
    (joined, label) = @candidates.join_some(waiting, cores, edit @sets, proof_only(chains))
    proof candidates.closed_lanes_have_their_neighbors(
      @candidates,
      @grid,
      shelters,
      old @spot_labels,
      strip,
      cores,
      waiting,
      joined,
    )
    proof candidates.earlier_neighbors_are_joined(
      @candidates,
      @grid,
      shelters,
      old @spot_labels,
      strip,
      joined,
      label,
      @sets,
    )
    fill_lanes(edit @spot_labels, strip.start, joined, label)
    prove every spot in 0..shelters.count() {
      if has_bit(joined, spot - strip.start) {
        @is_core(shelters, spot) and @chain_of(shelters, spot) == @sets.chain(label)
      }
    } by {
      prove chains[spot - strip.start] == @chain_of(shelters, spot)
    }

    proof joined_labels_can_be_added(
      before,
      self,
      shelters,
      label,
      spot => has_bit(joined, spot - strip.start),
    )

    waiting &= ~joined
  }
}

inline fn Clusterer.label_cells(edit self, shelters: Residents, strip: Run, cores: u16) {
  proved require is_strip(@grid, shelters, strip) and is_within(cores, strip.size())
  proved require @is_sound(shelters) and @is_complete(shelters) and @has_cell_labels(strip.start)
  proved require every spot in strip.start..shelters.count() {
    @is_labeled(spot) == has_bit(cores, spot - strip.start)
  }

  claim identical(self, Clusterer { ..old self, cell_labels: @cell_labels })
  claim @has_cell_labels(shelters.count())

  for k in lanes_in(cores) {
    invariant @has_cell_labels(min(strip.start + _rest.passed, strip.end))

    spot = strip.start + k
    prove every mate in 0..shelters.count() {
      if @grid.cell_of(mate) == @grid.cell_of(spot) { @grid.are_neighbors(shelters, spot, mate) }
    } by {
      cell_mates_are_neighbors(@grid, shelters, @grid.cell_of(spot), spot, mate)
    }

    @cell_labels[@grid.cell_at(shelters, spot)] = @spot_labels[spot]
  }
}
