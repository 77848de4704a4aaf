import random

// Three exits, with up to three flights each, on some of four tracks.
fn random_exits(seed: Int) -> (Shares, List<List<Size>>) {
  var rng = random.new(seed), today = List.filled(3, List.filled(4, 0))
  all: List<Size> = [0, 1, 2, 3]
  tracks = List.filled_by(3, _ => rng.sample(all, 1 + rng.below(3)))
  for exit, own in tracks {
    for _ in 0..rng.below(4) { today[exit][own[rng.below(own.size)]] += 1 }
  }

  (today, tracks)
}

// Returns every way to give each flight one of its exit's tracks.
fn all_shares(today: Shares, tracks: [List<Size>]) -> List<Shares> {
  var all: List<Shares> = [List.filled(3, List.filled(4, 0))]
  for exit, by_track in today {
    for _ in 0..by_track.sum() {
      var longer = Set<Shares>()
      for shares in all {
        for track in tracks[exit] {
          var next = copy shares
          next[exit][track] += 1
          longer.add(next)
        }
      }

      all = longer.keys()
    }
  }

  all
}

fn places_of(shares: Shares) -> List<Int> {
  List.filled_by(4, track => shares.sum(by_track => by_track[track]))
}

fn moves(today: Shares, shares: Shares) -> Int {
  var changes = 0
  for exit, by_track in shares {
    for track, flights in by_track { changes += (flights - today[exit][track]).abs() }
  }

  changes / 2
}

test "no other way to fill the places moves fewer flights" (seed: Int) {
  (today, tracks) = random_exits(seed)
  for places, ways in all_shares(today, tracks).group_by(shares => places_of(shares)) {
    found = fewest_moves(today, tracks, places)
    expect ways.has(found) and ways.all(way => moves(today, way) >= moves(today, found))
  }
}

test "a flight goes straight to its new track, and doesn't push another along" {
  expect fewest_moves([[14, 0, 0], [0, 15, 20]], [[0, 1, 2], [1, 2]], [0, 10, 39])
    == [[0, 0, 14], [0, 10, 25]]
}

test "an exit may have more flights than fit in 32 bits" {
  (full, empty) = (List.filled(5, 1_000_000_000), List.filled(5, 0))
  all = List.filled_by(10, track => Size(track))
  expect fewest_moves([full + empty], [all], empty + full) == [empty + full]
}

// Returns the places after `count` have gone between each pair of tracks.
fn shifted(take places: List<Int>, pairs: [(Size, Size)], count: Int) -> List<Int> {
  for (from, to) in pairs {
    places[from] -= count
    places[to] += count
  }

  places
}

type TrackNumber = Size where it < 4

test "places can be sent just as far as some shares could fill them" (
  seed: Int,
  first: (TrackNumber, TrackNumber),
  second: (TrackNumber, TrackNumber)?,
) {
  (today, tracks) = random_exits(seed)
  all = all_shares(today, tracks)
  fillable = Set.of(all.map(shares => places_of(shares)))
  places = places_of(all[seed.floor_mod(all.size)])
  var pairs: List<(Size, Size)> = [(first.0, first.1)]
  if second is some((from, to)) { pairs.push((from, to)) }

  var sharing = Sharing(today, tracks, places)
  expect sharing.targets[first.0].has(first.1) == fillable.has(shifted(places, pairs[..1], 1))
  most = sharing.most_places(:anywhere, pairs, 9)
  for count in 0..=9 {
    expect (count <= most)
      == (fillable.has(shifted(places, pairs[..1], count))
        and fillable.has(shifted(places, pairs, count)))
  }

  for (from, to) in pairs { expect sharing.send(:anywhere, from, to, most) }
  expect all.has(sharing.shares) and places_of(sharing.shares) == shifted(places, pairs, most)
  expect sharing.targets == Sharing(today, tracks, places_of(sharing.shares)).targets
}

test "two shifts that need the same flights get half of them each" {
  // Places from tracks 0 and 1 both go through the 11 flights on track 2.
  today: Shares = [[20, 0, 0, 0], [0, 20, 0, 0], [0, 0, 11, 0]]
  sharing = Sharing(today, [[0, 2], [1, 2], [2, 3]], [20, 20, 11, 0])
  expect sharing.most_places(:anywhere, [(0, 3)], 20) == 11
  expect sharing.most_places(:anywhere, [(0, 3), (1, 3)], 20) == 5
}

test "the way back only undoes moves, one at a time or in a chain" {
  sharing = Sharing([[20, 0, 0], [0, 3, 30]], [[0, 1], [1, 2]], [16, 4, 33])
  expect sharing.shares == [[16, 4, 0], [0, 0, 33]]
  expect sharing.most_places(:back, [(0, 1)], 99) == 0
  expect sharing.most_places(:back, [(1, 0)], 99) == 4
  expect sharing.most_places(:back, [(2, 0)], 99) == 3
}

type SmallCount = Int where 1 <= it <= 4

test "with a minimum move, each shift leaves the fewest moves and no small change" (
  seed: Int,
  shifts: List<(TrackNumber, TrackNumber, SmallCount)>,
) {
  (today, tracks) = random_exits(seed)
  all = all_shares(today, tracks)
  var sharing = Sharing(today, tracks, places_of(today), min_move: 2)
  for (from, to, count) in shifts {
    if not sharing.can_send(:anywhere, [(from, to)], count) { continue }
    expect sharing.counts(:anywhere, from, to).has(count) and sharing.targets[from].has(to)
    places = shifted(places_of(sharing.shares), [(from, to)], count)
    expect sharing.send(:anywhere, from, to, count)
    ways = all.filter(shares => places_of(shares) == places)
    expect ways.has(sharing.shares)
    expect ways.all(way => moves(today, way) >= moves(today, sharing.shares))
    for exit, by_track in sharing.shares {
      for track, flights in by_track { expect (flights - today[exit][track]).abs() != 1 }
    }
  }
}

fn listed(counts: Counts) -> List<Int> {
  List.filled_by(100, count => Int(count)).filter(count => counts.has(count))
}

test "a change can grow, shrink to the minimum or be undone, and two exits' flights don't add up" {
  var sharing = Sharing([[9, 0], [14, 0]], [[0, 1], [0, 1]], [23, 0], min_move: 10)
  expect listed(sharing.counts(:anywhere, 0, 1)) == [10, 11, 12, 13, 14]
  expect sharing.send(:anywhere, 0, 1, 12)
  expect sharing.shares == [[9, 0], [2, 12]]
  expect listed(sharing.counts(:anywhere, 0, 1)) == [1, 2]
  expect listed(sharing.counts(:back, 1, 0)) == [1, 2, 12]
}

test "flights don't trade places to make a small change out of two large ones" {
  var sharing = Sharing([[10, 0], [0, 30]], [[0, 1], [0, 1]], [10, 30], min_move: 10)
  expect sharing.send(:anywhere, 0, 1, 10)
  expect not sharing.can_send(:anywhere, [(1, 0)], 13)
  expect sharing.send(:anywhere, 1, 0, 20)
  expect sharing.shares == [[10, 0], [10, 20]]
}
