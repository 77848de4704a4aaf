import random

// Three exits, with up to three flights each, on some of four tracks.
fn random_exits(seed: Int) -> (Shares, List<List<Size>>) {
  var rng = random.new(seed), today = List.filled(3, List.filled(4, 0))
  all: List<Size> = [0, 1, 2, 3]
  tracks = List.filled_by(3, _ => rng.sample(all, 1 + rng.below(3)))
  for exit, own in tracks {
    for _ in 0..rng.below(4) { today[exit][own[rng.below(own.size)]] += 1 }
  }

  (today, tracks)
}

// Returns every way to give each flight one of its exit's tracks.
fn all_shares(today: Shares, tracks: [List<Size>]) -> List<Shares> {
  var all: List<Shares> = [List.filled(3, List.filled(4, 0))]
  for exit, by_track in today {
    for _ in 0..by_track.sum() {
      var longer = Set<Shares>()
      for shares in all {
        for track in tracks[exit] {
          var next = copy shares
          next[exit][track] += 1
          longer.add(next)
        }
      }

      all = longer.keys()
    }
  }

  all
}

fn places_of(shares: Shares) -> List<Int> {
  List.filled_by(4, track => shares.sum(by_track => by_track[track]))
}

fn moves(today: Shares, shares: Shares) -> Int {
  var changes = 0
  for exit, by_track in shares {
    for track, flights in by_track { changes += (flights - today[exit][track]).abs() }
  }

  changes / 2
}

test "no other way to fill the places moves fewer flights" (seed: Int) {
  (today, tracks) = random_exits(seed)
  for places, ways in all_shares(today, tracks).group_by(shares => places_of(shares)) {
    found = fewest_moves(today, tracks, places)
    expect ways.has(found) and ways.all(way => moves(today, way) >= moves(today, found))
  }
}

test "a flight goes straight to its new track, and doesn't push another along" {
  expect fewest_moves([[14, 0, 0], [0, 15, 20]], [[0, 1, 2], [1, 2]], [0, 10, 39])
    == [[0, 0, 14], [0, 10, 25]]
}

test "an exit may have more flights than fit in 32 bits" {
  (full, empty) = (List.filled(5, 1_000_000_000), List.filled(5, 0))
  all = List.filled_by(10, track => Size(track))
  expect fewest_moves([full + empty], [all], empty + full) == [empty + full]
}
