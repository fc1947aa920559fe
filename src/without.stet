// Leaves rails out of a design, for `--without`. `left_out` has their names, the other rails
// remain, and the design that those make up is the remainder.
part of design

pub spec fn Design.has_none_of(self, left_out: [Text]) -> Bool {
  every rail in @rails { not left_out.has(rail.name) }
}

pub spec fn Design.is_left_out(self, left_out: [Text], r: Int) -> Bool {
  0 <= r < @rails.size and left_out.has(@rails[r].name)
}

// The positions below `end` of the rails that remain.
pub spec fn Design.remaining(self, left_out: [Text], end: Int) -> [Size] {
  require end <= @rails.size
  claim every r in result { r < end and not @is_left_out(left_out, r) }
  claim every r in 0..end { @is_left_out(left_out, r) or result.has(r) }
  claim every j in 0..result.size {
    every i in 0..j { result[i] < result[j] }
  }

  if end <= 0 { return [] }
  before = @remaining(left_out, end - 1)
  if @is_left_out(left_out, end - 1) { before } else { before + [end - 1] }
}

pub spec fn has_pair(orders: [Order], earlier: Int, later: Int) -> Bool {
  any order in orders { order.earlier == earlier and order.later == later }
}

// Whether the orders lead from one rail to another, directly or by way of left-out rails below
// `end`.
pub spec fn Design.links(self, left_out: [Text], end: Int, from: Int, to: Int) -> Bool {
  if end <= 0 { return has_pair(@orders, from, to) }
  via = end - 1
  @links(left_out, via, from, to)
    or (@is_left_out(left_out, via)
      and @links(left_out, via, from, via)
      and @links(left_out, via, via, to))
}

// The rule: whether it has just the rails that remain, the delays among those, and an order
// for each two of them that are linked.
pub spec fn Design.is_remainder_of(self, whole: Design, left_out: [Text]) -> Bool {
  remaining = whole.remaining(left_out, whole.rails.size)
  @rails == remaining.map(r => whole.rails[r])
    and (every i in 0..remaining.size {
      every j in 0..remaining.size {
        has_pair(@orders, i, j)
          == (i != j and whole.links(left_out, whole.rails.size, remaining[i], remaining[j]))
      }
    })
    and (every delay in @delays {
      any given in whole.delays { delay.stands_for(given, remaining) }
    })
    and every given in whole.delays {
      whole.is_left_out(left_out, given.first)
        or whole.is_left_out(left_out, given.second)
        or any delay in @delays { delay.stands_for(given, remaining) }
    }
}

pub spec fn Delay.stands_for(self, given: Delay, remaining: [Size]) -> Bool {
  remaining.get(@first) == given.first
    and remaining.get(@second) == given.second
    and @min == given.min
    and @max == given.max
}

// Returns the design of a board that's built without these rails. The others keep their order
// among themselves, so A before B before C still has A before C once B is gone.
pub fn Design.without(self, left_out: [Text]) -> Design {
  claim result.is_remainder_of(self, left_out)
  claim result.has_none_of(left_out)
  claim if left_out.is_empty() { result == self }

  var remaining = List<Size>(), orders = @orders
  for r, rail in @rails {
    invariant remaining == @remaining(left_out, r) and are_distinct(orders)
    invariant if left_out.is_empty() {
      orders == @orders and remaining.size == r and every i in 0..r { remaining[i] == i }
    }

    invariant every from: Int {
      every to: Int {
        has_pair(orders, from, to)
          == (@links(left_out, r, from, to)
            and not (from < r and @is_left_out(left_out, from))
            and not (to < r and @is_left_out(left_out, to)))
      }
    }

    if left_out.has(rail.name) { orders = bypass(orders, r) } else { remaining.push(r) }
  }

  Design {
    rails: remaining.map(r => @rails[r]),
    orders: orders.filter_map(order => order.among(remaining)),
    delays: @delays.filter_map(delay => delay.among(remaining)),
  }
}

spec fn are_distinct(orders: [Order]) -> Bool {
  every j in 0..orders.size {
    every i in 0..j { orders[i] != orders[j] }
  }
}

spec fn is_bypass(orders: [Order], r: Int, from: Int, to: Int) -> Bool {
  from != r
    and to != r
    and (has_pair(orders, from, to) or (has_pair(orders, from, r) and has_pair(orders, r, to)))
}

// Replaces a rail's orders with one from each rail that it waits for to each that waits for it. A
// new order stands where the later of its two halves did.
fn bypass(orders: [Order], r: Size) -> List<Order> {
  claim are_distinct(result)
  claim every from: Int {
    every to: Int { has_pair(result, from, to) == is_bypass(orders, r, from, to) }
  }

  var bypassed = Set<Order>(), before = List<Size>(), after = List<Size>()
  for done, order in orders {
    invariant every other: Size {
      before.has(other) == (other != r and has_pair(orders[..done], other, r))
        and after.has(other) == (other != r and has_pair(orders[..done], r, other))
    }

    invariant every pair: Order {
      bypassed.has(pair) == is_bypass(orders[..done], r, pair.earlier, pair.later)
    }

    if order.earlier != r and order.later != r {
      bypassed.add(order)
    } else if order.earlier != r {
      before.push(order.earlier)
      bypassed.extend(after.map(later => Order { earlier: order.earlier, later }))
    } else if order.later != r {
      after.push(order.later)
      bypassed.extend(before.map(earlier => Order { earlier, later: order.later }))
    }
  }

  bypassed.into_list()
}

// Gives its rails their positions in `remaining`. Bypassing orders that contradict each other can
// leave a rail waiting for itself, which is dropped.
fn Order.among(self, remaining: [Size]) -> Order? {
  if @earlier == @later { return none }
  Order { earlier: try remaining.find(@earlier), later: try remaining.find(@later) }
}

fn Delay.among(self, remaining: [Size]) -> Delay? {
  Delay { ..self, first: try remaining.find(@first), second: try remaining.find(@second) }
}
