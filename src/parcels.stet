// How one band's rows get into the next band's margin.
part of grid

// Rows on their way to another band's margin. It leaves out any vector that's only padding.
pub type Parcel {
  layout: Layout,
  levels: List<u16>,
  first_row: Size = 0,
  rows: Size = 0,
  age: Size = 0,
  pub readonly origin: ProofOnly<Recipe?> = proof_only(none),
}
  claim @layout.dye % lanes == 0
  claim if @origin is some(recipe) {
    every row in 0..@rows {
      @layout.holds(@levels, row, recipe, @age, @first_row + row, @age)
    }
  }

// An empty parcel, with room for that many rows.
pub fn Parcel.new(stitches: Count, rows: Size) -> Parcel {
  size = stitches.round_up(lanes)
  layout = Layout { stitches, dye: size, stride: 2 * size }
  Parcel { layout, levels: List.filled(layout.stride * rows, 0) }
}

pub fn Grid.has_margin(self, side: Side) -> Bool { @margin(side) > 0 }

fn Grid.margin(self, side: Side) -> Size {
  if side is :below { @below } else { @above }
}

// Packs the rows that the band on that side needs for its margin.
pub simd fn Grid.pack(self, side: Side, edit parcel: Parcel) {
  require parcel.layout.stitches == @layout.stitches, @margin(side) <= @own
  claim parcel.origin == @origin

  (rows, packed) = (@margin(side), parcel.layout)
  skipped = if side is :below { 0 } else { @own - rows }
  first_row = @first_row + skipped
  edit levels = parcel.levels[..]
  for row in 0..rows {
    invariant if @origin is some(recipe) {
      every done in 0..row {
        packed.holds(levels, done, recipe, @age, first_row + done, @age)
      }
    }

    copy_row(@levels, @layout, @below + skipped + row, edit levels, packed, row)
  }

  (parcel.first_row, parcel.rows, parcel.age, parcel.origin) = (first_row, rows, @age, @origin)
}

// Fills a margin with what the band on that side has packed at the same age.
pub simd fn Grid.unpack(edit self, side: Side, parcel: Parcel) {
  require parcel.age == @age, parcel.rows == @margin(side)
  require parcel.first_row == if side is :below { @first_row - @below } else { @first_row + @own }
  require parcel.layout.stitches == @layout.stitches
  claim if parcel.origin == old @origin { @origin == old @origin }

  origin: ProofOnly<Recipe?> = proof_only(if parcel.origin == @origin { @origin } else { none })
  spec (age, base, lowest, end) = (@age, @first_row - @below, @lowest_fresh, @end_of_fresh)
  (layout, first) = (@layout, if side is :below { 0 } else { @below + @own })
  edit levels = @levels[..]
  for row in first..first + parcel.rows {
    invariant if origin is some(recipe) {
      every fresh in lowest..end { is_ring(layout, levels, fresh, recipe, age, base + fresh) }
    }

    invariant if origin is some(recipe) {
      every done in first..row { is_ring(layout, levels, done, recipe, age, base + done) }
    }

    spec before = levels
    copy_row(parcel.levels, parcel.layout, row - first, edit levels, layout, row)
    close_row(edit levels, layout, row)
    proof if origin is some(recipe) {
      unfold parcel.layout.holds(parcel.levels, row - first, recipe, age, base + row, age)
      keeps_rings(layout, before, levels, row, recipe, age, base)
    }
  }

  if side is :below { @lowest_fresh = 0 } else { @end_of_fresh = first + parcel.rows }
  @origin = origin
}

inline fn copy_row(
  source: [u16],
  source_layout: Layout,
  source_row: Size,
  edit levels: [u16],
  layout: Layout,
  row: Size,
) {
  proved require layout.dye % lanes == 0
  claim layout.only_changes(row, old levels, levels)
  claim every place in 0..layout.stitches {
    layout.cell(levels, row, place) == source_layout.cell(source, source_row, place)
  }

  (from, to) = (source_layout.stride * source_row, layout.stride * row)
  var first: Size = 0
  while first < layout.stitches {
    invariant first % lanes == 0

    store(edit levels, to + first, load(source, from + first))
    store(edit levels, to + layout.dye + first, load(source, from + source_layout.dye + first))
    first += lanes
  }
}
