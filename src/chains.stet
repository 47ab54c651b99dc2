// The indexes of a list, linked so that one can be removed without moving the others.

data Link { before: Int, after: Int, is_kept: Bool = true }

pub type Chain { links: List<Link>, pub readonly count: Int }
  claim @count == @links.count(link => link.is_kept)
  claim @has(0) and @has(@links.size - 1)
  claim every index in 0..@links.size - 1 {
    if @has(index) {
      after = @links[index].after
      index < after
        and @has(after)
        and @links[after].before == index
        and every between in index + 1..after { not @has(between) }
    }
  }
  claim every index in 1..@links.size {
    if @has(index) {
      before = @links[index].before
      before < index and @has(before) and @links[before].after == index
    }
  }

pub fn Chain.new(size: Size) -> Chain {
  proved require size >= 1
  claim result.count == size and result.last() == size - 1
  claim every index in 0..size {
    result.has(index) and result.before(index) == index - 1 and result.after(index) == index + 1
  }

  Chain {
    links: List.filled_by(size, index => Link { before: index - 1, after: index + 1 }),
    count: size,
  }
}

pub fn Chain.has(self, index: Int) -> Bool { 0 <= index < @links.size and @links[index].is_kept }

pub fn Chain.before(self, index: Int) -> Int {
  proved require @has(index)

  @links[index].before
}

pub fn Chain.after(self, index: Int) -> Int {
  proved require @has(index)

  @links[index].after
}

// The first and the last can't be removed.
pub fn Chain.remove(edit self, index: Int) {
  proved require 0 < index < @last() and @has(index)
  claim @count == old @count - 1 and @last() == (old self).last()
  claim every other: Int { @has(other) == ((old self).has(other) and other != index) }
  claim every other: Int {
    if @has(other) {
      @before(other)
          == (old self).before(if other == (old self).after(index) { index } else { other })
        and @after(other)
          == (old self).after(if other == (old self).before(index) { index } else { other })
    }
  }

  link = @links[index]
  @links[link.before].after = link.after
  @links[link.after].before = link.before
  @links[index].is_kept = false
  @count -= 1
}

pub spec fn Chain.last(self) -> Int { @links.size - 1 }

// How many of the indexes that are kept come before this one.
pub spec fn Chain.rank(self, index: Int) -> Int {
  require 0 <= index <= @last()

  @links[..index].count(link => link.is_kept)
}

// Ranks run from 0 to one less than the count, and go up by one along each link.
pub proof fn ranks_step(chain: Chain, index: Int) {
  require chain.has(index) and index < chain.last()
  claim chain.rank(chain.after(index)) == chain.rank(index) + 1
  claim chain.rank(index) < chain.count - 1
  claim chain.rank(0) == 0 and chain.rank(chain.last()) == chain.count - 1
}
