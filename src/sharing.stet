// Shares the places that one type has on each track, in one period, among the exits.
import graph

// A number of flights, by exit and then track.
pub type Shares = List<List<Int>>

// Returns the shares that fill exactly these places and move the fewest of today's flights.
// `tracks` lists those that each exit's flights may take. There has to be a way to fill the places.
//
// It's the cheapest flow from the tracks that lose places to those that gain. A flight that moves
// flows from its track to its exit, at a cost of 1, and on from there to its new track.
pub fn fewest_moves(today: Shares, tracks: [List<Size>], places: [Int]) -> Shares {
  (source, sink) = (places.size + today.size, places.size + today.size + 1)
  var edges = List<Edge>(), surplus = 0
  for exit, by_track in today {
    for track in tracks[exit] {
      edges.push(Edge { from: track, to: places.size + exit, capacity: by_track[track], cost: 1 })
      edges.push(Edge { from: places.size + exit, to: track, capacity: places[track] })
    }
  }

  for track, count in places {
    gain = count - today.sum(by_track => by_track[track])
    if gain > 0 { edges.push(Edge { from: track, to: sink, capacity: gain }) }
    if gain < 0 {
      edges.push(Edge { from: source, to: track, capacity: -gain })
      surplus -= gain
    }
  }

  network = graph.Network.from_edges(sink + 1, edges.map(edge => (edge.from, edge.to)))
    else panic("each edge joins two of the nodes")

  // No edge has more flights than one track, and no strip has room for more than a billion.
  capacities = edges.map(edge => u32(edge.capacity))
  flow = network.min_cost_flow(source, sink, capacities, edges.map(edge => edge.cost), surplus)
  if flow.total != surplus { panic("the exits' flights can't fill these places") }

  var shares = copy today, at = 0
  for exit, edit by_track in shares {
    for track in tracks[exit] {
      by_track[track] += Int(flow.edge_flows[at + 1]) - Int(flow.edge_flows[at])
      at += 2
    }
  }

  shares
}

data Edge { from: Int, to: Int, capacity: Int, cost: u32 = 0 }
