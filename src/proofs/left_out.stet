// What leaving rails out does to a capture's verdict.
part of rules

// A capture that passes with all of its rails still passes with some left out.
pub proof fn fewer_rails_pass(whole: Design, names: [Text], trimmed: Design, file: [u8]) {
  require trimmed.is_trimmed(whole, names), file_passes(whole, file)
  claim file_passes(trimmed, file)

  (header, rows) = (format.header_of(file), format.rows_of(file))
  kept = whole.fitted(names, whole.rails.size)
  wide = format.shape_of(header, names_of(whole))
  narrow = format.shape_of(header, names_of(trimmed))
  prove every i, r in kept { narrow.positions[i] == wide.positions[r] }
  prove every row in rows { format.is_row(row, narrow) }

  (all, fewer) = (format.rails_in(rows, wide), format.rails_in(rows, narrow))
  fewer_samples_pass(whole, names, trimmed, format.times_in(rows), all, fewer)
}

proof fn fewer_samples_pass(
  whole: Design,
  names: [Text],
  trimmed: Design,
  times: [Microseconds],
  all: [List<Millivolts>],
  fewer: [List<Millivolts>],
) {
  require trimmed.is_trimmed(whole, names)
  require all.size == whole.rails.size, every samples in all { samples.size == times.size }
  require fewer == whole.fitted(names, whole.rails.size).map(r => all[r])
  require passes(whole, times, all)
  claim passes(trimmed, times, fewer)

  kept = whole.fitted(names, whole.rails.size)
  prove every order in trimmed.orders { order_passes(trimmed, fewer, order) } by {
    links_hold(whole, names, times, all, whole.rails.size, kept[order.earlier], kept[order.later])
  }
}

// If every order holds, so does one between any two rails that they link.
proof fn links_hold(
  whole: Design,
  names: [Text],
  times: [Microseconds],
  rails: [List<Millivolts>],
  end: Int,
  from: Size,
  to: Size,
) {
  require rails.size == whole.rails.size, every samples in rails { samples.size == times.size }
  require from < rails.size, to < rails.size, whole.links(names, end, from, to)
  require every order in whole.orders { order_passes(whole, rails, order) }
  decreases end
  claim order_passes(whole, rails, Order { earlier: from, later: to })

  if end <= 0 { return }
  via = end - 1
  if whole.links(names, via, from, to) {
    links_hold(whole, names, times, rails, via, from, to)
  } else {
    links_hold(whole, names, times, rails, via, from, via)
    links_hold(whole, names, times, rails, via, via, to)
  }
}

// Whether each rail of the chain has to precede the next.
spec fn is_chain(design: Design, chain: [Size]) -> Bool {
  chain.size >= 2 and every i in 1..chain.size { has_pair(design.orders, chain[i - 1], chain[i]) }
}

// Leaving out the rails between two others never lets those come up in the wrong order. This
// doesn't use `links`, so that it guards against losing an order there.
pub proof fn order_survives(
  whole: Design,
  names: [Text],
  trimmed: Design,
  chain: [Size],
  times: [Microseconds],
  rails: [List<Millivolts>],
  order: Order,
) {
  require trimmed.is_trimmed(whole, names), is_chain(whole, chain)
  require every i in 1..chain.size - 1 { whole.is_named(names, chain[i]) }
  require order.earlier != order.later
  require whole.fitted(names, whole.rails.size).get(order.earlier) == chain[0]
  require whole.fitted(names, whole.rails.size).get(order.later) == chain[chain.size - 1]
  require rails.size == trimmed.rails.size, every samples in rails { samples.size == times.size }
  claim if passes(trimmed, times, rails) { order_passes(trimmed, rails, order) }

  chain_links(whole, names, chain, whole.rails.size)
}

proof fn chain_links(whole: Design, names: [Text], chain: [Size], end: Int) {
  require is_chain(whole, chain), end >= 0
  require every i in 1..chain.size - 1 { whole.is_named(names, chain[i]) and chain[i] < end }
  decreases end + chain.size
  claim whole.links(names, end, chain[0], chain[chain.size - 1])

  if end == 0 { return }
  if chain[1..chain.size - 1].find_where(r => r == end - 1) is some(at) {
    chain_links(whole, names, chain[..at + 2], end)
    chain_links(whole, names, chain[at + 1..], end)
  } else {
    chain_links(whole, names, chain, end - 1)
  }
}
