// The limited table of widths, and how glyphs share its entries when there are too few.

pub const max_width = 2_147_483_647
pub const max_capacity = 256  // A glyph picks its entry with one byte.

// A glyph's width, in font units.
pub type Width = Int where 0 <= it <= max_width

// The number of entries that a table may have.
pub type Capacity = Int where 1 <= it <= max_capacity

// `entry_of` has a position in `entries` for each glyph.
pub data WidthTable { capacity: Capacity, entries: List<Width>, entry_of: List<u8> }
  where entries.size <= capacity, every entry in entry_of { entry < entries.size }

pub fn WidthTable.width(self, glyph: Size) -> Width { @entries[@entry_of[glyph]] }

// Returns the table whose largest error is least. `wanted` has a width for each glyph.
pub fn fit(wanted: [Width], capacity: Capacity) -> WidthTable {
  claim result.capacity == capacity and result.entry_of.size == wanted.size

  // If any table of this capacity keeps every width within some tolerance, so does this one.
  claim every rival: List<Width>, tolerance: Width {
    if rival.size <= capacity and covers(rival, wanted, tolerance) {
      every glyph, width in wanted { (result.width(glyph) - width).abs() <= tolerance }
    }
  }

  claim result.is_centered_on(wanted)
  claim result.is_exact_for(wanted) or result.is_full()

  var ascending = wanted.sorted()
  ascending.dedup()
  least = least_tolerance(ascending, capacity)
  prove every rival: List<Width>, tolerance: Width {
    if covers(rival, wanted, tolerance) { covers(rival, ascending, tolerance) }
  }

  covering = cover(ascending, capacity, least) else panic("the least tolerance has a cover")
  prove covers(covering, wanted, least)
  entry_of = wanted.map(width => u8(nearest(covering, width)))

  // A width may be nearer to the next run's entry than to its own, so the middles are found again.
  entries = List.filled_by(covering.size, entry => middle_of(wanted, entry_of, entry))
  prove every entry in 0..entries.size {
    any used in entry_of { used == entry }
  } by {
    prove entries[entry] == middle_of(wanted, entry_of, entry)
  }

  WidthTable { capacity, entries, entry_of }
}

// Returns the middle of the widths that use an entry, rounded down.
fn middle_of(wanted: [Width], entry_of: [u8], entry: Int) -> Width {
  proved require entry_of.size == wanted.size

  claim any narrowest, low in wanted {
    any widest, high in wanted {
      entry_of[narrowest] == entry
        and entry_of[widest] == entry
        and result == (low + high) / 2
        and every glyph, width in wanted {
          if entry_of[glyph] == entry { low <= width <= high }
        }
    }
  }

  var narrowest = entry_of.find_where(used => used == entry) else panic("every entry is used")
  var widest = narrowest
  for glyph, width in wanted {
    invariant entry_of[narrowest] == entry and entry_of[widest] == entry
    invariant every earlier in 0..glyph {
      if entry_of[earlier] == entry { wanted[narrowest] <= wanted[earlier] <= wanted[widest] }
    }

    if entry_of[glyph] != entry { continue }
    if width < wanted[narrowest] { narrowest = glyph }
    if width > wanted[widest] { widest = glyph }
  }

  (wanted[narrowest] + wanted[widest]) / 2
}

// The furthest that any glyph's width in the table is from the one that was wanted.
pub fn WidthTable.largest_error(self, wanted: [Width]) -> Int {
  require wanted.size == @entry_of.size

  claim every glyph, width in wanted { (@width(glyph) - width).abs() <= result }
  claim result == 0 or any glyph, width in wanted { (@width(glyph) - width).abs() == result }

  errors = List.filled_by(wanted.size, glyph => (@width(glyph) - wanted[glyph]).abs())
  errors.max() else 0
}

// Whether each entry is the middle of the widths that use it, so that one on its own is exact.
pub spec fn WidthTable.is_centered_on(self, wanted: [Width]) -> Bool {
  @entry_of.size == wanted.size and every narrowest, low in wanted {
    every widest, high in wanted {
      if @entry_of[widest] == @entry_of[narrowest]
          and (every glyph, width in wanted {
            if @entry_of[glyph] == @entry_of[narrowest] { low <= width <= high }
          }) {
        @width(narrowest) == (low + high) / 2
      }
    }
  }
}

pub spec fn WidthTable.is_exact_for(self, wanted: [Width]) -> Bool {
  @entry_of.size == wanted.size and every glyph, width in wanted { @width(glyph) == width }
}

// Whether the table has all the entries that it may, and some glyph uses each.
pub spec fn WidthTable.is_full(self) -> Bool {
  @entries.size == @capacity and every entry in 0..@capacity {
    any used in @entry_of { used == entry }
  }
}

// Whether each width is within `tolerance` of some entry.
pub spec fn covers(entries: [Width], widths: [Width], tolerance: Int) -> Bool {
  every width in widths {
    any entry in entries { (entry - width).abs() <= tolerance }
  }
}

fn nearest(entries: [Width], width: Width) -> Int {
  claim 0 <= result < entries.size
  claim every entry in entries { (entries[result] - width).abs() <= (entry - width).abs() }

  entries.find_min_by(entry => (entry - width).abs()) else panic("every width is covered")
}

fn least_tolerance(ascending: [Width], capacity: Capacity) -> Width {
  proved require ascending.is_sorted()

  claim every rival: List<Width>, tolerance: Width {
    if rival.size <= capacity and covers(rival, ascending, tolerance) { result <= tolerance }
  }

  var low = 0, high = max_width
  while low < high {
    middle = (low + high) / 2
    if cover(ascending, capacity, middle) is none { low = middle + 1 } else { high = middle }
  }

  high
}

// Returns entries that have each width within `tolerance`, or none if too many are needed. Each
// entry is the middle of the longest run of widths that it can serve. The merging stops as soon as
// the remaining widths fit as they are, even partway through a run.
fn cover(ascending: [Width], capacity: Capacity, tolerance: Width) -> List<Width>? {
  proved require ascending.is_sorted()

  claim if result is some(found) {
    found.size <= capacity
      and covers(found, ascending, tolerance)
      and (found == ascending or found.size == capacity)
  }

  claim if result is none {
    every rival: List<Width> {
      if covers(rival, ascending, tolerance) { rival.size > capacity }
    }
  }

  var entries = List<Width>(), done = 0
  spec var run_starts = List<Width>()
  while entries.size + ascending.size - done > capacity {
    invariant covers(entries, ascending[..done], tolerance)
    invariant every start in run_starts { ascending.has(start) }

    // No two runs' first widths could share an entry, which is why no table can be smaller.
    invariant run_starts.size == entries.size and are_apart(run_starts, tolerance)

    // That stays so because each run takes all the widths that it can reach, until the rest fit.
    invariant 0 <= done <= ascending.size and every start in run_starts {
      entries.size + ascending.size - done <= capacity or start + 2 * tolerance < ascending[done]
    }

    narrowest = ascending[done]
    spec run_starts = run_starts + [narrowest]
    if entries.size == capacity {
      prove every rival: List<Width> {
        if covers(rival, run_starts, tolerance) { rival.size > capacity }
      } by {
        each_needs_an_entry(run_starts, rival, tolerance)
      }

      return none
    }

    reach = ascending.partition_point(width => width <= narrowest + 2 * tolerance)
    later_entries = capacity - entries.size - 1
    done = min(reach, ascending.size - later_entries)
    entries.push((narrowest + ascending[done - 1]) / 2)
  }

  entries.extend(ascending[done..])
  entries
}

// Whether the widths rise by so much that no two of them could share an entry.
spec fn are_apart(widths: [Width], tolerance: Int) -> Bool {
  every j in 0..widths.size {
    every i in 0..j { widths[i] + 2 * tolerance < widths[j] }
  }
}

proof fn each_needs_an_entry(widths: [Width], entries: [Width], tolerance: Int) {
  require are_apart(widths, tolerance)

  claim if covers(entries, widths, tolerance) { widths.size <= entries.size }

  if covers(entries, widths, tolerance) {
    pigeonhole_in_range(
      widths,
      width => entries.find_where(entry => (entry - width).abs() <= tolerance) else 0,
      0,
      entries.size,
    )
  }
}
