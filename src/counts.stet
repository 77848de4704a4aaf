// The numbers of flights that a move may take. A minimum move leaves gaps in them.

data Span { low: Int, high: Int }

// All of them are above 0. The spans may overlap, and are in no order.
pub type Counts { spans: List<Span> }

pub fn Counts.new() -> Counts { Counts { spans: [] } }

pub fn Counts.up_to(most: Int) -> Counts {
  Counts { spans: if most > 0 { [Span { low: 1, high: most }] } else { [] } }
}

// Keeps those that equal `change` or are at least `min_move` from it. They're what can be taken
// from a row that has gained `change` flights, or given to one that has lost them.
pub fn Counts.suit_row(edit self, change: Int, min_move: Int) {
  @remove(change - min_move + 1, change - 1)
  @remove(change + 1, change + min_move - 1)
}

fn Counts.remove(edit self, low: Int, high: Int) {
  if high < max(low, 1) { return }
  for i in reverse 0..@spans.size {
    span = @spans[i]
    if span.high < low or span.low > high { continue }
    _ = @spans.swap_remove(i)
    @add(span.low, low - 1)
    @add(high + 1, span.high)
  }
}

fn Counts.add(edit self, low: Int, high: Int) {
  if low <= high { @spans.push(Span { low, high }) }
}

pub fn Counts.add_all(edit self, take other: Counts) {
  if @spans.is_empty() { self = other } else { @spans.extend(other.spans) }
}

pub fn Counts.intersection(self, other: Counts) -> Counts {
  var both = Counts()
  for first in @spans {
    for second in other.spans {
      both.add(max(first.low, second.low), min(first.high, second.high))
    }
  }

  both
}

pub fn Counts.overlaps(self, other: Counts) -> Bool {
  @spans.any(
    first => other.spans.any(second => first.low <= second.high and second.low <= first.high)
  )
}

pub fn Counts.is_empty(self) -> Bool { @spans.is_empty() }

pub fn Counts.has(self, count: Int) -> Bool { @spans.any(span => span.low <= count <= span.high) }

// Returns the largest that isn't above the limit, or 0 if there's none.
pub fn Counts.at_most(self, limit: Int) -> Int {
  var largest = 0
  for span in @spans {
    if span.low <= limit { largest = max(largest, min(span.high, limit)) }
  }

  largest
}

// Returns the smallest that isn't below the limit.
pub fn Counts.at_least(self, limit: Int) -> Int? {
  @spans.filter_map(span => if span.high >= limit { max(span.low, limit) } else { none }).min()
}

// Returns those that are at either end of a span.
pub fn Counts.ends(self) -> List<Int> { @spans.flat_map(span => [span.low, span.high]) }
