// Leaves out of a design the rails that aren't fitted.
part of design

pub spec fn Design.has_none_of(self, names: [Text]) -> Bool {
  every rail in @rails { not names.has(rail.name) }
}

pub spec fn Design.is_named(self, names: [Text], r: Int) -> Bool {
  0 <= r < @rails.size and names.has(@rails[r].name)
}

// The positions below `end` of the rails that aren't named.
pub spec fn Design.fitted(self, names: [Text], end: Int) -> [Size] {
  require end <= @rails.size
  claim every r in result { r < end and not @is_named(names, r) }
  claim every r in 0..end { @is_named(names, r) or result.has(r) }
  claim every j in 0..result.size {
    every i in 0..j { result[i] < result[j] }
  }

  if end <= 0 { return [] }
  before = @fitted(names, end - 1)
  if @is_named(names, end - 1) { before } else { before + [end - 1] }
}

pub spec fn has_pair(orders: [Order], earlier: Int, later: Int) -> Bool {
  any order in orders { order.earlier == earlier and order.later == later }
}

// Whether the orders lead from one rail to another, directly or by way of named rails below `end`.
pub spec fn Design.links(self, names: [Text], end: Int, from: Int, to: Int) -> Bool {
  if end <= 0 { return has_pair(@orders, from, to) }
  via = end - 1
  @links(names, via, from, to)
    or (@is_named(names, via) and @links(names, via, from, via) and @links(names, via, via, to))
}

// The rule: whether it has just the rails that aren't named, the delays among those, and an order
// for each two of them that are linked.
pub spec fn Design.is_trimmed(self, whole: Design, names: [Text]) -> Bool {
  kept = whole.fitted(names, whole.rails.size)
  @rails == kept.map(r => whole.rails[r])
    and (every i in 0..kept.size {
      every j in 0..kept.size {
        has_pair(@orders, i, j)
          == (i != j and whole.links(names, whole.rails.size, kept[i], kept[j]))
      }
    })
    and (every delay in @delays {
      any given in whole.delays { delay.stands_for(given, kept) }
    })
    and every given in whole.delays {
      whole.is_named(names, given.first)
        or whole.is_named(names, given.second)
        or any delay in @delays { delay.stands_for(given, kept) }
    }
}

pub spec fn Delay.stands_for(self, given: Delay, kept: [Size]) -> Bool {
  kept.get(@first) == given.first
    and kept.get(@second) == given.second
    and @min == given.min
    and @max == given.max
}

// Returns the design of a board that's built without the named rails. The others keep their order
// among themselves, so A before B before C still has A before C once B is gone.
pub fn Design.without(self, names: [Text]) -> Design {
  claim result.is_trimmed(self, names)
  claim result.has_none_of(names)
  claim if names.is_empty() { result == self }

  var kept = List<Size>(), orders = @orders
  for r, rail in @rails {
    invariant kept == @fitted(names, r) and are_distinct(orders)
    invariant if names.is_empty() {
      orders == @orders and kept.size == r and every i in 0..r { kept[i] == i }
    }

    invariant every from: Int {
      every to: Int {
        has_pair(orders, from, to)
          == (@links(names, r, from, to)
            and not (from < r and @is_named(names, from))
            and not (to < r and @is_named(names, to)))
      }
    }

    if names.has(rail.name) { orders = bypass(orders, r) } else { kept.push(r) }
  }

  Design {
    rails: kept.map(r => @rails[r]),
    orders: orders.filter_map(order => order.among(kept)),
    delays: @delays.filter_map(delay => delay.among(kept)),
  }
}

spec fn are_distinct(orders: [Order]) -> Bool {
  every j in 0..orders.size {
    every i in 0..j { orders[i] != orders[j] }
  }
}

spec fn is_bypass(orders: [Order], r: Int, from: Int, to: Int) -> Bool {
  from != r
    and to != r
    and (has_pair(orders, from, to) or (has_pair(orders, from, r) and has_pair(orders, r, to)))
}

// Replaces a rail's orders with one from each rail that it waits for to each that waits for it. A
// new order stands where the later of its two halves did.
fn bypass(orders: [Order], r: Size) -> List<Order> {
  claim are_distinct(result)
  claim every from: Int {
    every to: Int { has_pair(result, from, to) == is_bypass(orders, r, from, to) }
  }

  var bypassed = Set<Order>(), before = List<Size>(), after = List<Size>()
  for done, order in orders {
    invariant every other: Size {
      before.has(other) == (other != r and has_pair(orders[..done], other, r))
        and after.has(other) == (other != r and has_pair(orders[..done], r, other))
    }

    invariant every pair: Order {
      bypassed.has(pair) == is_bypass(orders[..done], r, pair.earlier, pair.later)
    }

    if order.earlier != r and order.later != r {
      bypassed.add(order)
    } else if order.earlier != r {
      before.push(order.earlier)
      bypassed.extend(after.map(later => Order { earlier: order.earlier, later }))
    } else if order.later != r {
      after.push(order.later)
      bypassed.extend(before.map(earlier => Order { earlier, later: order.later }))
    }
  }

  bypassed.into_list()
}

// Gives its rails their positions in `kept`. Bypassing orders that contradict each other can leave
// a rail waiting for itself, which is dropped.
fn Order.among(self, kept: [Size]) -> Order? {
  if @earlier == @later { return none }
  Order { earlier: try kept.find(@earlier), later: try kept.find(@later) }
}

fn Delay.among(self, kept: [Size]) -> Delay? {
  Delay { ..self, first: try kept.find(@first), second: try kept.find(@second) }
}
