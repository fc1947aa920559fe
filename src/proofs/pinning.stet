// Why pinning a time's high digits disturbs no other limb.
part of layouts

spec fn Layout.gathers(self, limb: Int, at: Int) -> Bool {
  0 <= limb < limbs_per_row and any place in 4 * limb..4 * limb + 4 {
    @weights[place] != 0 and @positions[place] % window == at
  }
}

// Whether it's `usual`, except that the bytes in these limbs have to be the ones in `first`.
pub spec fn Layout.is_pinned(self, usual: Layout, limbs: [LimbIndex], first: [u8]) -> Bool {
  first.size == window
    and @positions == usual.positions
    and @weights == usual.weights
    and every at in 0..window {
      if any limb in limbs { usual.gathers(limb, at) } {
        @low[at] == first[at] and @range[at] == 0
      } else {
        @low[at] == usual.low[at] and @range[at] == usual.range[at]
      }
    }
}

spec fn Layout.value_term(self, values: [u8], place: Int) -> Int {
  require values.size == window, 0 <= place < 4 * limbs_per_row

  Int(@weights[place]) * values[@positions[place] % window]
}

// What `limbs` makes of a row's values.
pub spec fn Layout.value_limb(self, values: [u8], limb: Int) -> Int {
  opaque

  if values.size != window or not (0 <= limb < limbs_per_row) { return 0 }
  100 * (@value_term(values, 4 * limb) + @value_term(values, 4 * limb + 1))
    + @value_term(values, 4 * limb + 2)
    + @value_term(values, 4 * limb + 3)
}

pub spec fn Layout.values_in(self, row: [u8]) -> [u8] {
  opaque

  claim result.size == window
  claim if row.size == window {
    every k in 0..window { result[k] == row[k] -% @low[k] }
  }

  range_list(0, window).map(k => (row.get(k) else 0) -% (@low[..].get(k) else 0))
}

// The time's digits come before the first comma, and each rail's come after it.
proof fn digits_are_placed(layout: Layout, field: Field, k: Int, byte: Int) {
  require layout.has_field(field), 0 <= k < field.limbs.size, layout.gathers(field.limbs[k], byte)
  claim (byte < layout.line().find_or_end(',')) == (field.cell == 0)
  claim every j in 0..field.limbs.size { j == k or not layout.gathers(field.limbs[j], byte) }
}

pub proof fn pinned_row_is_read(
  pinned: Layout,
  usual: Layout,
  first: [u8],
  row: [u8],
  fields: [Field],
  shape: Shape,
  limb_count: Int,
) {
  require are_fields(fields, shape, limb_count), usual.is_for(fields, shape.width, limb_count)
  require pinned.is_pinned(usual, fields[0].limbs[2..], first),
    usual.accepts(first),
    pinned.accepts(row)
  claim usual.accepts(row)
  claim every limb in fields[0].limbs[2..] { usual.limb(row, limb) == usual.limb(first, limb) }
  claim every f, field in fields {
    every k, limb in field.limbs {
      if f > 0 or k < 2 {
        pinned.value_limb(pinned.values_in(row), limb) == usual.limb(row, limb)
      }
    }
  }

  high = fields[0].limbs[2..]
  prove every limb in high { usual.limb(row, limb) == usual.limb(first, limb) }

  prove every f, field in fields {
    every k, limb in field.limbs {
      if f > 0 or k < 2 {
        pinned.value_limb(pinned.values_in(row), limb) == usual.limb(row, limb)
      }
    }
  } by {
    prove every byte in 0..window {
      every j in 2..fields[0].limbs.size {
        if usual.gathers(limb, byte) and usual.gathers(fields[0].limbs[j], byte) { false }
      }
    } by {
      digits_are_placed(usual, field, k, byte)
      digits_are_placed(usual, fields[0], j, byte)
    }

    limb_is_unpinned(pinned, usual, high, first, row, limb)
  }
}

proof fn limb_is_unpinned(
  pinned: Layout,
  usual: Layout,
  high: [LimbIndex],
  first: [u8],
  row: [u8],
  limb: LimbIndex,
) {
  require pinned.is_pinned(usual, high, first), usual.weighs_digits(), usual.accepts(row)
  require every byte in 0..window {
    every other in high {
      not (usual.gathers(limb, byte) and usual.gathers(other, byte))
    }
  }

  claim pinned.value_limb(pinned.values_in(row), limb) == usual.limb(row, limb)

  prove every place in 4 * limb..4 * limb + 4 {
    pinned.value_term(pinned.values_in(row), place) == usual.term(row, place)
  }
}
