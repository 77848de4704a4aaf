// The numbers of flights that a move may take. A minimum move leaves gaps in them.

data Span { low: Int, high: Int }

// All of them are above 0. The spans may overlap, and are in no order.
pub type Counts { spans: List<Span> }

pub fn Counts.new() -> Counts { Counts { spans: [] } }

pub fn Counts.up_to(most: Int) -> Counts {
  Counts { spans: if most > 0 { [Span { low: 1, high: most }] } else { [] } }
}

// Returns the counts, up to `most`, that equal `change` or are at least `min_move` from it. Those
// are what can be taken from a row that has gained `change` flights, or given to one that has lost
// them.
pub fn Counts.for_row(change: Int, min_move: Int, most: Int) -> Counts {
  var counts = Counts()
  counts.add(1, min(change - min_move, most))
  counts.add(max(change, 1), min(change, most))
  counts.add(max(change + min_move, 1), most)
  counts
}

fn Counts.add(edit self, low: Int, high: Int) {
  if low <= high { @spans.push(Span { low, high }) }
}

pub fn Counts.add_all(edit self, other: Counts) { @spans.extend(other.spans) }

pub fn Counts.intersection(self, other: Counts) -> Counts {
  var both = Counts()
  for first in @spans {
    for second in other.spans {
      both.add(max(first.low, second.low), min(first.high, second.high))
    }
  }

  both
}

pub fn Counts.is_empty(self) -> Bool { @spans.is_empty() }

pub fn Counts.has(self, count: Int) -> Bool { @spans.any(span => span.low <= count <= span.high) }

// Returns the largest that isn't above the limit, or 0 if there's none.
pub fn Counts.at_most(self, limit: Int) -> Int {
  var largest = 0
  for span in @spans {
    if span.low <= limit { largest = max(largest, min(span.high, limit)) }
  }

  largest
}

// Returns the smallest that isn't below the limit.
pub fn Counts.at_least(self, limit: Int) -> Int? {
  @spans.filter_map(span => if span.high >= limit { max(span.low, limit) } else { none }).min()
}

// Returns those that are at either end of a span.
pub fn Counts.ends(self) -> List<Int> { @spans.flat_map(span => [span.low, span.high]) }
