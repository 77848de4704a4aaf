// Shares the places that one type has on each track, in one period, among the exits.
import graph
import ./counts { Counts }

// A number of flights, by exit and then track.
pub type Shares = List<List<Int>>

// Returns the shares that fill exactly these places and move the fewest of today's flights.
// `tracks` lists those that each exit's flights may take. There has to be a way to fill the places.
//
// It's the cheapest flow from the tracks that lose places to those that gain. A flight that moves
// flows from its track to its exit, at a cost of 1, and on from there to its new track.
pub fn fewest_moves(today: Shares, tracks: [List<Size>], places: [Int]) -> Shares {
  (source, sink) = (places.size + today.size, places.size + today.size + 1)
  var edges = List<Edge>(), surplus = 0
  for exit, by_track in today {
    for track in tracks[exit] {
      edges.push(Edge { from: track, to: places.size + exit, capacity: by_track[track], cost: 1 })
      edges.push(Edge { from: places.size + exit, to: track, capacity: places[track] })
    }
  }

  for track, count in places {
    gain = count - today.sum(by_track => by_track[track])
    if gain > 0 { edges.push(Edge { from: track, to: sink, capacity: gain }) }
    if gain < 0 {
      edges.push(Edge { from: source, to: track, capacity: -gain })
      surplus -= gain
    }
  }

  network = graph.Network.from_edges(sink + 1, edges.map(edge => (edge.from, edge.to)))
    else panic("each edge joins two of the nodes")

  // No edge has more flights than one track, and no strip has room for more than a billion.
  capacities = edges.map(edge => u32(edge.capacity))
  flow = network.min_cost_flow(source, sink, capacities, edges.map(edge => edge.cost), surplus)
  if flow.total != surplus { panic("the exits' flights can't fill these places") }

  var shares = copy today, at = 0
  for exit, edit by_track in shares {
    for track in tracks[exit] {
      by_track[track] += Int(flow.edge_flows[at + 1]) - Int(flow.edge_flows[at])
      at += 2
    }
  }

  shares
}

data Edge { from: Int, to: Int, capacity: Int, cost: u32 = 0 }

// Shares that follow a search, which only decides how many flights each track gets.
//
// With a minimum move, they can't be shared again afterward, since another way to move as few
// flights may have a small change. So each shift has to leave the fewest moves, and no small
// change.
pub type Sharing {
  today: Shares,
  tracks: List<List<Size>>,  // those that each exit's flights may take
  min_move: Int,
  pub readonly shares: Shares,
  pub readonly targets: List<List<Size>> = [],  // where each track can send a place
}

// Flights may go to any of their exit's tracks, or only from where they were moved to where they
// are today.
pub type Way = anywhere | back

// Takes flights to one exit from one track to another. A place gets from track to track by a chain
// of hops, in which each flight takes the place that the next one leaves.
data Hop { exit: Size, from: Size, to: Size }

// It starts with the fewest moves.
pub fn Sharing.new(
  take today: Shares,
  take tracks: List<List<Size>>,
  places: [Int],
  min_move: Int = 1,
) -> Sharing {
  var sharing = Sharing { shares: fewest_moves(today, tracks, places), today, tracks, min_move }
  sharing.find_targets()
  sharing
}

fn Sharing.find_targets(edit self) {
  @targets = List.filled_by(@shares[0].size, from => @targets_of(from))
}

// Returns the tracks that can be given one of this track's places, in order, and the track itself.
fn Sharing.targets_of(self, from: Size) -> List<Size> {
  var tracks = List<Size>()
  for track, hop in @last_hops(@shares, :anywhere, from) {
    if track == from or hop is not none { tracks.push(track) }
  }

  tracks
}

// Returns how many places, up to `most`, can go between each of these pairs of tracks in turn.
pub fn Sharing.most_places(self, way: Way, pairs: [(Size, Size)], most: Int) -> Int {
  var possible = 0, count = most, too_many = most + 1
  while count > possible {
    var shares = copy @shares, fits = true
    for i, (from, to) in pairs {
      carried = @carry(edit shares, way, from, to, count)

      // The first pair's limit is exact. A later one's depends on what the earlier ones took.
      if i == 0 and carried < count { (count, too_many) = (carried, carried + 1) }
      if carried < count { fits = false }
    }

    if fits { possible = count } else { too_many = count }
    count = (possible + too_many) / 2
  }

  possible
}

// Returns how many places can go from one track to another, and leave no small change.
pub fn Sharing.counts(self, way: Way, from: Size, to: Size) -> Counts {
  var counts = Counts()
  @each_chain(@shares, way, from, to, chain => counts.add_all(@counts_of(@shares, way, chain)))
  counts
}

// Returns whether just this many places can go between each of these pairs of tracks in turn.
pub fn Sharing.can_send(self, way: Way, pairs: [(Size, Size)], count: Int) -> Bool {
  var shares = copy @shares
  for (from, to) in pairs {
    shares = @after_sending(shares, way, from, to, count) else return false
  }

  true
}

// Does nothing, and returns false, if a minimum move rules it out. With no minimum, `count` is at
// most what `most_places` returns.
pub fn Sharing.send(edit self, way: Way, from: Size, to: Size, count: Int) -> Bool {
  shares = @after_sending(@shares, way, from, to, count) else return false

  // The targets only depend on which exits have flights that may leave each track.
  keeps_targets = every exit, tracks in @tracks {
    tracks.all(track => {
      (@may_leave(shares, :anywhere, exit, track) > 0)
        == (@may_leave(@shares, :anywhere, exit, track) > 0)
    })
  }

  @shares = shares
  if not keeps_targets { @find_targets() }
  true
}

// With a minimum move, all `count` places go by one chain. If flights would then have traded
// places, they're shared again, so long as that makes no small change.
fn Sharing.after_sending(
  self,
  shares: Shares,
  way: Way,
  from: Size,
  to: Size,
  count: Int,
) -> Shares? {
  if @min_move == 1 {
    var after = copy shares
    if @carry(edit after, way, from, to, count) < count { panic("there are no hops for a shift") }
    return after
  }

  var outcomes = List<Shares>()
  @each_chain(shares, way, from, to, chain => {
    if not @counts_of(shares, way, chain).has(count) { return }
    var after = copy shares
    follow(edit after, chain, count)
    outcomes.push(after)
  })

  after = outcomes.swap_remove(try outcomes.find_min_by(outcome => @moved(outcome)))
  if @tracks.size == 1 { return after }
  places = List.filled_by(after[0].size, track => after.sum(by_track => by_track[track]))

  // No sharing can move fewer flights than the tracks gain.
  var gained = 0
  for track, flights in places {
    gained += max(flights - @today.sum(by_track => by_track[track]), 0)
  }

  if @moved(after) == gained { return after }
  fewest = fewest_moves(@today, @tracks, places)
  if @moved(after) == @moved(fewest) { return after }
  if @has_small_change(fewest) { none } else { fewest }
}

fn Sharing.moved(self, shares: Shares) -> Int {
  var flights = 0
  for exit, tracks in @tracks {
    for track in tracks { flights += max(shares[exit][track] - @today[exit][track], 0) }
  }

  flights
}

fn Sharing.has_small_change(self, shares: Shares) -> Bool {
  any exit, tracks in @tracks {
    tracks.any(track => 0 < (shares[exit][track] - @today[exit][track]).abs() < @min_move)
  }
}

// Visits each way to get a place from one track to another in one hop, or else a shortest chain.
fn Sharing.each_chain(self, shares: Shares, way: Way, from: Size, to: Size, visit: fn([Hop])) {
  if from == to { return }
  var is_direct = false
  for exit, tracks in @tracks {
    if @may_leave(shares, way, exit, from) <= 0 or @may_arrive(shares, way, exit, to) <= 0 {
      continue
    }

    if not tracks.has(to) { continue }
    visit([Hop { exit, from, to }])
    is_direct = true
  }

  if is_direct { return }
  chain = @shortest_chain(shares, way, from, to)
  if not chain.is_empty() { visit(chain) }
}

fn Sharing.counts_of(self, shares: Shares, way: Way, chain: [Hop]) -> Counts {
  var counts = Counts.up_to(@most_along(shares, way, chain))
  for hop in chain {
    (now, today) = (shares[hop.exit], @today[hop.exit])
    counts.suit_row(now[hop.from] - today[hop.from], @min_move)
    counts.suit_row(today[hop.to] - now[hop.to], @min_move)
  }

  counts
}

// Moves up to `most` places, by one shortest chain after another, and returns how many.
fn Sharing.carry(self, edit shares: Shares, way: Way, from: Size, to: Size, most: Int) -> Int {
  if from == to { return most }
  var carried = 0
  while carried < most {
    chain = @shortest_chain(shares, way, from, to)
    if chain.is_empty() { break }
    count = min(most - carried, @most_along(shares, way, chain))
    follow(edit shares, chain, count)
    carried += count
  }

  carried
}

fn follow(edit shares: Shares, chain: [Hop], count: Int) {
  for hop in chain {
    shares[hop.exit][hop.from] -= count
    shares[hop.exit][hop.to] += count
  }
}

fn Sharing.most_along(self, shares: Shares, way: Way, chain: [Hop]) -> Int {
  var most = Int.max_value()
  for hop in chain {
    most = min(most, @may_leave(shares, way, hop.exit, hop.from))
    most = min(most, @may_arrive(shares, way, hop.exit, hop.to))
  }

  most
}

// It's empty if there's none.
fn Sharing.shortest_chain(self, shares: Shares, way: Way, from: Size, to: Size) -> List<Hop> {
  last_hops = @last_hops(shares, way, from)
  var chain = List<Hop>(), track = to
  while last_hops[track] is some(hop) {
    chain.push(hop)
    track = hop.from
  }

  chain
}

// Returns the last hop of a shortest chain from `start` to each other track, if there is one.
fn Sharing.last_hops(self, shares: Shares, way: Way, start: Size) -> List<Hop?> {
  var hops: List<Hop?> = List.filled(shares[0].size, none)
  var queue: List<Size> = [start], is_used = List.filled(shares.size, false), at = 0
  while queue.get(at) is some(from) {
    at += 1
    for exit, tracks in @tracks {
      if is_used[exit] or @may_leave(shares, way, exit, from) <= 0 { continue }
      is_used[exit] = true
      for to in tracks {
        if to == start or hops[to] is not none or @may_arrive(shares, way, exit, to) <= 0 {
          continue
        }

        hops[to] = Hop { exit, from, to }
        queue.push(to)
      }
    }
  }

  hops
}

// A row that's unchanged, and has fewer flights than the minimum move, can't lose any.
fn Sharing.may_leave(self, shares: Shares, way: Way, exit: Size, track: Size) -> Int {
  flights = shares[exit][track]
  match way {
    :anywhere if 0 < flights < @min_move and flights == @today[exit][track] => 0
    :anywhere => flights
    :back => flights - @today[exit][track]
  }
}

fn Sharing.may_arrive(self, shares: Shares, way: Way, exit: Size, track: Size) -> Int {
  match way {
    :anywhere => Int.max_value()
    :back => @today[exit][track] - shares[exit][track]
  }
}
