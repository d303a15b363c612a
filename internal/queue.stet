// A queue of places in a table, which any of them can leave. Each call takes the same short time,
// however long the queue is.

type Link { previous: u16, next: u16 }

// A ring that's linked both ways, with a link for each place and one more that joins the ends.
pub type Queue { links: List<Link>, end: u16 }

pub fn Queue.new(places: u16) -> Queue {
  Queue {
    links: List.filled(Int(places) + 1, Link { previous: places, next: places }),
    end: places,
  }
}

pub fn Queue.first(self) -> u16 {
  require @links[@end].next != @end

  @links[@end].next
}

pub fn Queue.last(self) -> u16 {
  require @links[@end].previous != @end

  @links[@end].previous
}

// The place can't be in the queue already.
pub fn Queue.push(edit self, place: u16) {
  last = @links[@end].previous
  @links[place] = Link { previous: last, next: @end }
  @links[last].next = place
  @links[@end].previous = place
}

// The place has to be in the queue.
pub fn Queue.remove(edit self, place: u16) {
  Link { previous, next } = @links[place]
  @links[previous].next = next
  @links[next].previous = previous
}

pub fn Queue.clear(edit self) { @links[@end] = Link { previous: @end, next: @end } }
