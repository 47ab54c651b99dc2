// Dropping many checkpoints at once, for a curve that's restored with a smaller capacity.
part of curve

// What it would cost to drop a checkpoint, of those that are left in a chain.
data Offer { cost: Duration, index: Int }

fn Curve.offer(self, chain: Chain, index: Int) -> Offer {
  proved require chain.last() == @points.size - 1 and chain.has(index) and 0 < index < chain.last()

  neighborhood = [@points[chain.before(index)], @points[index], @points[chain.after(index)]]
  Offer { cost: cost_of_dropping(neighborhood, 1), index }
}

// Of two that cost the same, the older goes first, as in `thin`.
fn goes_first(a: Offer, b: Offer) -> Bool {
  a.cost < b.cost or (a.cost == b.cost and a.index < b.index)
}

// Drops the same checkpoints as calling `thin` until they fit. That would search all of them for
// each one, and take a quarter of an hour for a million, so this keeps their costs in a heap.
pub fn Curve.thin_to(edit self, capacity: Int) {
  proved require 3 <= capacity < @points.size
  claim @is_thinned_from(old self, capacity)

  var chain = Chain.new(@points.size), offers = Heap<Offer>()
  for index in 2..@points.size - 1 {
    invariant are_in_order(offers, chain)
    invariant every other in 2..index { offers.items().has(@offer(chain, other)) }

    offers.push(@offer(chain, index), goes_first)
  }

  for dropped in 0..@points.size - capacity {
    invariant @has_offers(offers, chain) and chain.count == @points.size - dropped
    invariant every width: Int {
      if @no_wider_than(width) and 2 * @span() < (width + 1) * (capacity - 2) {
        @is_narrow_along(chain, width)
      }
    }

    @drop_cheapest(edit offers, edit chain)
  }

  self = @along(chain)
}

// Removes a checkpoint from `chain`, and makes new offers for its neighbors.
fn Curve.drop_cheapest(self, edit offers: Heap<Offer>, edit chain: Chain) {
  proved require @has_offers(offers, chain) and chain.count > 3
  claim @has_offers(offers, chain) and chain.count == old chain.count - 1
  claim every width: Int {
    if @is_narrow_along(old chain, width) and 2 * @span() < (width + 1) * (chain.count - 2) {
      @is_narrow_along(chain, width)
    }
  }

  offer = @pop_cheapest(edit offers, chain)
  proof costs_add_up(self, chain, offer.cost, chain.last())
  proof ranks_step(chain, 0)
  prove offer.cost.micros() * (chain.count - 3) <= 2 * @span()
  prove every width: Int {
    if 2 * @span() < (width + 1) * (chain.count - 3) { offer.cost.micros() <= width }
  }

  before = chain.before(offer.index)
  after = chain.after(offer.index)
  chain.remove(offer.index)
  prove every index in 2..chain.last() {
    if chain.has(index) and index != before and index != after {
      (old chain).has(index)
        and @offer(chain, index) == @offer(old chain, index)
        and offers.items().has(@offer(chain, index))
    }
  }

  if before >= 2 { offers.push(@offer(chain, before), goes_first) }
  if after < @points.size - 1 { offers.push(@offer(chain, after), goes_first) }
}

// Returns the first offer that still stands. Those ahead of it are thrown away, since their
// checkpoints have gone, or have new neighbors and a new offer.
fn Curve.pop_cheapest(self, edit offers: Heap<Offer>, chain: Chain) -> Offer {
  proved require @has_offers(offers, chain) and chain.count > 3
  claim are_in_order(offers, chain)
  claim 2 <= result.index < chain.last()
    and chain.has(result.index)
    and result == @offer(chain, result.index)
  claim every index in 2..chain.last() {
    if chain.has(index) and index != result.index {
      result.cost <= @offer(chain, index).cost and offers.items().has(@offer(chain, index))
    }
  }

  // More than three are left, so there's an offer for one between the second and the last.
  prove chain.has(chain.after(1)) and 2 <= chain.after(1) < chain.last() by {
    ranks_step(chain, 0)
    ranks_step(chain, 1)
  }

  loop {
    invariant @has_offers(offers, chain)
    decreases offers.size

    offer = offers.pop(goes_first) else never
    prove every index in 2..chain.last() {
      if chain.has(index) {
        @offer(chain, index) == offer or offers.items().has(@offer(chain, index))
      }
    }

    if chain.has(offer.index) and offer == @offer(chain, offer.index) { return offer }
  }
}

// Returns a curve of just the checkpoints in `chain`.
fn Curve.along(self, chain: Chain) -> Curve {
  proved require chain.last() == @points.size - 1 and chain.has(1)
  claim result.points.size == chain.count and result.newest() == @newest()
  claim result.points.size > 1 and result.points[0] == @points[0] and result.points[1] == @points[1]
  claim every point in result.points { @points.has(point) }
  claim every width: Int {
    if @is_narrow_along(chain, width) { result.no_wider_than(width) }
  }

  var kept = Curve.new(@points[0]), index = 0
  proof ranks_step(chain, 0)
  for size in 1..chain.count {
    invariant chain.has(index) and kept.points.size == size and chain.rank(index) == size - 1
    invariant kept.points[0] == @points[0] and kept.newest() == @points[index]
    invariant if index > 0 { kept.points.size > 1 and kept.points[1] == @points[1] }
    invariant every width: Int {
      if @is_narrow_along(chain, width) { kept.no_wider_than(width) }
    }

    proof ranks_step(chain, index)
    index = chain.after(index)
    kept.push(@points[index])
  }

  kept
}

// ## Words and a lemma for the claims above

// Whether these are `capacity` of the checkpoints of `whole`, with its first two and its newest,
// and no range has grown past its share of the time that they span.
pub spec fn Curve.is_thinned_from(self, whole: Curve, capacity: Int) -> Bool {
  if not (3 <= capacity < whole.points.size and @points.size == capacity) { return false }
  @points[0] == whole.points[0]
    and @points[1] == whole.points[1]
    and @newest() == whole.newest()
    and (every point in @points { whole.points.has(point) })
    and every width: Int {
      if whole.no_wider_than(width) and 2 * whole.span() < (width + 1) * (capacity - 2) {
        @no_wider_than(width)
      }
    }
}

// Like `no_wider_than`, if only the checkpoints in `chain` were kept.
spec fn Curve.is_narrow_along(self, chain: Chain, width: Int) -> Bool {
  chain.last() == @points.size - 1 and every index in 1..@points.size {
    if chain.has(index) and @points[chain.before(index)].arrivals < @points[index].arrivals {
      @points[index].at.micros() - @points[chain.before(index)].at.micros() <= width
    }
  }
}

// The time from the second checkpoint to the newest, in microseconds.
spec fn Curve.span(self) -> Int {
  require @points.size > 1

  @newest().at.micros() - @points[1].at.micros()
}

// Whether each checkpoint in `chain` that may be dropped has an offer at its present cost.
spec fn Curve.has_offers(self, offers: Heap<Offer>, chain: Chain) -> Bool {
  chain.last() == @points.size - 1
    and chain.has(1)
    and are_in_order(offers, chain)
    and every index in 2..chain.last() {
      if chain.has(index) { offers.items().has(@offer(chain, index)) }
    }
}

// Whether the cheapest offer is first, and none is for the first two checkpoints or the newest.
spec fn are_in_order(offers: Heap<Offer>, chain: Chain) -> Bool {
  is_heap(offers.items(), goes_first)
    and every offer in offers.items() { 2 <= offer.index < chain.last() }
}

// The ranges that could be made before `end` cover the time up to it at most twice, which limits
// what the cheapest can cost.
proof fn costs_add_up(curve: Curve, chain: Chain, lowest: Duration, end: Int) {
  require chain.last() == curve.points.size - 1 and chain.has(1) and chain.has(end) and end >= 2
  require every index in 2..end {
    if chain.has(index) { lowest <= curve.offer(chain, index).cost }
  }

  claim lowest.micros() * (chain.rank(end) - 2)
    <= curve.points[end].at.micros()
      + curve.points[chain.before(end)].at.micros()
      - 2 * curve.points[1].at.micros()

  decreases end

  ranks_step(chain, 0)
  ranks_step(chain, chain.before(end))
  if chain.before(end) >= 2 { costs_add_up(curve, chain, lowest, chain.before(end)) }
}
