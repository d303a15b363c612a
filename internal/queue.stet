// A queue of places in a table, which any of them can leave. Each call takes the same short time,
// however long the queue is.

must not panic

type Link { previous: u16, next: u16 }

// A ring that's linked both ways, with a link for each place and one more that joins the ends.
pub type Queue {
  links: List<Link>,
  pub readonly end: u16,
  // The places that are in the queue, from first to last.
  pub readonly order: ProofOnly<List<u16>> = proof_only([]),
}
  claim @links.size == @end + 1
  claim every place in @order { place < @end }
  claim @order.all_distinct(place => place)

  // The links agree with the order.
  claim @links[@end].next == place_at(@order, 0, @end)
  claim @links[@end].previous == place_at(@order, @order.size - 1, @end)
  claim every at, place in @order {
    @links[place].previous == place_at(@order, at - 1, @end)
      and @links[place].next == place_at(@order, at + 1, @end)
  }

spec fn place_at(order: [u16], at: Int, end: u16) -> u16 {
  if 0 <= at < order.size { order[at] } else { end }
}

// Returns the places but this one, in the same order.
pub spec fn all_but(order: [u16], place: u16) -> [u16] {
  if order.find(place) is some(at) { order.without(at) } else { order }
}

pub fn Queue.new(places: u16) -> Queue {
  claim result.end == places and result.order == []

  Queue {
    links: List.filled(Int(places) + 1, Link { previous: places, next: places }),
    end: places,
  }
}

pub fn Queue.first(self) -> u16 {
  proved require @order.size > 0
  claim result == @order[0]

  @links[@end].next
}

pub fn Queue.last(self) -> u16 {
  proved require @order.size > 0
  claim result == @order[@order.size - 1]

  @links[@end].previous
}

pub fn Queue.push(edit self, place: u16) {
  proved require place < @end and not @order.has(place)
  claim @order == old @order + [place]

  last = @links[@end].previous
  @links[place] = Link { previous: last, next: @end }
  @links[last].next = place
  @links[@end].previous = place
  @order = proof_only(@order + [place])
}

pub fn Queue.remove(edit self, place: u16) {
  proved require @order.has(place)
  claim @order == all_but(old @order, place) and @order.size == old @order.size - 1
  claim every other: u16 {
    @order.has(other) == (other != place and (old @order).has(other))
  }

  Link { previous, next } = @links[place]
  @links[previous].next = next
  @links[next].previous = previous
  @order = proof_only(all_but(@order, place))
}

pub fn Queue.clear(edit self) {
  claim @order == []

  @links[@end] = Link { previous: @end, next: @end }
  @order = proof_only([])
}
