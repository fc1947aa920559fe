// What leaving rails out does to a capture's verdict.
part of rules

// A capture that passes with all of its rails still passes with some left out.
pub proof fn fewer_rails_pass(whole: Design, left_out: [Text], remainder: Design, file: [u8]) {
  require remainder.is_remainder_of(whole, left_out), file_passes(whole, file)
  claim file_passes(remainder, file)

  (header, rows) = (format.header_of(file), format.rows_of(file))
  remaining = whole.remaining(left_out, whole.rails.size)
  wide = format.shape_of(header, names_of(whole))
  narrow = format.shape_of(header, names_of(remainder))
  prove every i, r in remaining { narrow.positions[i] == wide.positions[r] }
  prove every row in rows { format.is_row(row, narrow) }

  (all, fewer) = (format.rails_in(rows, wide), format.rails_in(rows, narrow))
  fewer_samples_pass(whole, left_out, remainder, format.times_in(rows), all, fewer)
}

proof fn fewer_samples_pass(
  whole: Design,
  left_out: [Text],
  remainder: Design,
  times: [Microseconds],
  all: [List<Millivolts>],
  fewer: [List<Millivolts>],
) {
  require remainder.is_remainder_of(whole, left_out)
  require all.size == whole.rails.size, every samples in all { samples.size == times.size }
  require fewer == whole.remaining(left_out, whole.rails.size).map(r => all[r])
  require passes(whole, times, all)
  claim passes(remainder, times, fewer)

  remaining = whole.remaining(left_out, whole.rails.size)
  prove every order in remainder.orders { order_passes(remainder, fewer, order) } by {
    links_hold(
      whole,
      left_out,
      times,
      all,
      whole.rails.size,
      remaining[order.earlier],
      remaining[order.later],
    )
  }
}

// If every order holds, so does one between any two rails that they link.
proof fn links_hold(
  whole: Design,
  left_out: [Text],
  times: [Microseconds],
  rails: [List<Millivolts>],
  end: Int,
  from: Size,
  to: Size,
) {
  require rails.size == whole.rails.size, every samples in rails { samples.size == times.size }
  require from < rails.size, to < rails.size, whole.links(left_out, end, from, to)
  require every order in whole.orders { order_passes(whole, rails, order) }
  decreases end
  claim order_passes(whole, rails, Order { earlier: from, later: to })

  if end <= 0 { return }
  via = end - 1
  if whole.links(left_out, via, from, to) {
    links_hold(whole, left_out, times, rails, via, from, to)
  } else {
    links_hold(whole, left_out, times, rails, via, from, via)
    links_hold(whole, left_out, times, rails, via, via, to)
  }
}

// Whether each rail of the chain has to precede the next.
spec fn is_chain(design: Design, chain: [Size]) -> Bool {
  chain.size >= 2 and every i in 1..chain.size { has_pair(design.orders, chain[i - 1], chain[i]) }
}

// Leaving out the rails between two others never lets those come up in the wrong order. This
// doesn't use `links`, so that it guards against losing an order there.
pub proof fn order_survives(
  whole: Design,
  left_out: [Text],
  remainder: Design,
  chain: [Size],
  times: [Microseconds],
  rails: [List<Millivolts>],
  order: Order,
) {
  require remainder.is_remainder_of(whole, left_out), is_chain(whole, chain)
  require every i in 1..chain.size - 1 { whole.is_left_out(left_out, chain[i]) }
  require order.earlier != order.later
  require whole.remaining(left_out, whole.rails.size).get(order.earlier) == chain[0]
  require whole.remaining(left_out, whole.rails.size).get(order.later) == chain[chain.size - 1]
  require rails.size == remainder.rails.size, every samples in rails { samples.size == times.size }
  claim if passes(remainder, times, rails) { order_passes(remainder, rails, order) }

  chain_links(whole, left_out, chain, whole.rails.size)
}

proof fn chain_links(whole: Design, left_out: [Text], chain: [Size], end: Int) {
  require is_chain(whole, chain), end >= 0
  require every i in 1..chain.size - 1 { whole.is_left_out(left_out, chain[i]) and chain[i] < end }
  decreases end + chain.size
  claim whole.links(left_out, end, chain[0], chain[chain.size - 1])

  if end == 0 { return }
  if chain[1..chain.size - 1].find_where(r => r == end - 1) is some(at) {
    chain_links(whole, left_out, chain[..at + 2], end)
    chain_links(whole, left_out, chain[at + 1..], end)
  } else {
    chain_links(whole, left_out, chain, end - 1)
  }
}
