// Finds how a mask hangs together. A region is a connected part of it.

part of mask

// Returns the mask's regions of less than some area, and then the others. One that's alone is never
// among the first.
pub fn Mask.split_off_specks(self, least_area: Size) -> (Mask, Mask) {
  regions = @regions()
  var areas = Map<Size, Int>()
  for i, slice in @slices {
    for j, span in slice {
      areas.get_or_insert(regions.label(i, j), 0) += span.length() * @step
    }
  }

  var specks = List.filled(@slices.size, List<Span>()), others = specks
  for i, slice in @slices {
    for j, span in slice {
      is_speck = areas.size > 1 and areas[regions.label(i, j)] < least_area
      if is_speck { specks[i].push(span) } else { others[i].push(span) }
    }
  }

  (Mask(@frame, @bottom, @step, specks), Mask(@frame, @bottom, @step, others))
}

// Says whether keeping only a part of the mask would cut a region in two, or open a loop. The two
// have to be sliced alike.
pub fn Mask.is_broken_in(self, part: Mask) -> Bool {
  if @joins_regions_of(part) { return true }

  // A loop has two spans in some slice.
  if @slices.all(slice => slice.size < 2) { return false }

  // The slices can leave a crumb of a sharp notch, which isn't a hole.
  window = @along.outset(1)
  (_, gaps) = @outside(window).split_off_specks(slice_errors * slice_errors)
  part.outside(window).joins_regions_of(gaps)
}

// It has a slice more on each side, so that it runs all round the mask.
fn Mask.outside(self, window: Span) -> Mask {
  slices = List.filled_by(@slices.size + 2, i => {
    spans.difference([window], @slices.get(i - 1) else [])
  })

  Mask(@frame, @bottom - @step, @step, slices)
}

// Says whether one of its regions holds two regions of a part of it.
fn Mask.joins_regions_of(self, part: Mask) -> Bool {
  (regions, part_regions) = (@regions(), part.regions())
  var held = Map<Size, Size>()
  for i, slice in part.slices {
    for j, span in slice {
      holder = regions.label(i, @slices[i].partition_point(each => each.end < span.end))
      label = part_regions.label(i, j)
      if held.get_or_insert(holder, label) != label { return true }
    }
  }

  false
}

// Each span has a label, and those of one region have the same. `firsts` says where each slice's
// labels start.
type Regions { firsts: List<Size>, labels: List<Size> }

fn Regions.label(self, slice: Size, span: Size) -> Size { @labels[@firsts[slice] + span] }

fn Mask.regions(self) -> Regions {
  var sets = UnionFind(), firsts: List<Size> = [0]
  for i, slice in @slices {
    firsts.push(firsts[i] + slice.size)
    below = @slices.get(i - 1) else continue
    for j, span in slice {
      for k in below.partition_point(each => each.end <= span.start)..below.size {
        if below[k].start >= span.end { break }
        _ = sets.union(firsts[i] + j, firsts[i - 1] + k)
      }
    }
  }

  Regions { labels: sets.labels(firsts[@slices.size]), firsts }
}
