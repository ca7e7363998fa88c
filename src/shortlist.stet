// Keeps the best few of many scores, and says how good the next has to be to join them.

// Entries are offered in order of their numbers.
pub data Entry { number: Int, score: Int }

// A higher score ranks first, and then a lower number.
pub spec fn ranks_above(a: Entry, b: Entry) -> Bool {
  a.score > b.score or (a.score == b.score and a.number < b.number)
}

fn is_worse(a: Entry, b: Entry) -> Bool { (a.score, b.number) < (b.score, a.number) }

// The worst entry is on top of the heap.
pub type Shortlist { pub readonly limit: Size, kept: Heap<Entry> }
  claim 0 < @limit and @kept.size <= @limit
  claim is_heap(@kept.items(), is_worse)

pub spec fn Shortlist.entries(self) -> [Entry] { @kept.items() }

// It's full, and all that it has rank above this entry.
pub spec fn Shortlist.shuts_out(self, entry: Entry) -> Bool {
  @entries().size == @limit and every kept in @entries() { ranks_above(kept, entry) }
}

pub fn Shortlist.new(limit: Size) -> Shortlist {
  require limit > 0
  claim result.limit == limit and result.entries().size == 0

  Shortlist { limit, kept: Heap() }
}

// Returns the lowest score that's worth offering, or none if there's still room for any.
pub fn Shortlist.wanted(self) -> Int? {
  claim every later: Entry {
    if result is some(score)
        and later.score < score
        and every kept in @entries() { kept.number < later.number } {
      @shuts_out(later)
    }
  }

  if @kept.size < @limit { return none }
  (try @kept.peek()).score + 1
}

pub fn Shortlist.offer(edit self, entry: Entry) {
  claim @limit == old @limit and @entries().size == min((old self).entries().size + 1, @limit)
  claim every kept in @entries() { kept == entry or (old self).entries().has(kept) }

  // An entry is only left out for better ones, and it stays behind all that come after those.
  claim every offered in (old self).entries() + [entry] {
    @entries().has(offered) or @shuts_out(offered)
  }

  claim every other: Entry {
    if (old self).shuts_out(other) { @shuts_out(other) }
  }

  @kept.push(entry, is_worse)
  if @kept.size > @limit { @kept.pop(is_worse) }
}

// Returns the entries, with the best first.
pub fn Shortlist.ranked(self) -> List<Entry> {
  claim is_permutation(result, @entries())
  claim every i in 1..result.size { not ranks_above(result[i], result[i - 1]) }

  var entries = copy @kept.unordered()
  entries.sort_with((a, b) => is_worse(b, a))
  entries
}
