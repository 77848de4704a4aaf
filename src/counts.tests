data Row { change: i8, min_move: Int where 1 <= it <= 60, most: u8 }

fn Row.counts(self) -> Counts {
  var counts = Counts.up_to(@most)
  counts.suit_row(@change, @min_move)
  counts
}

fn Row.allows(self, count: Int) -> Bool {
  left = @change - count
  1 <= count <= @most and (left == 0 or left.abs() >= @min_move)
}

test "counts are those that leave a row as it is today, or far enough from that" (
  first: Row,
  second: Row,
  third: Row,
  limit: u8,
) {
  var counts = first.counts().intersection(second.counts())
  expect first.counts().overlaps(second.counts()) == not counts.is_empty()
  counts.add_all(third.counts())
  all = List.filled_by(300, count => Int(count))
  allowed = all.filter(count => first.allows(count) and second.allows(count) or third.allows(count))
  expect all.filter(count => counts.has(count)) == allowed
  expect counts.is_empty() == allowed.is_empty()
  expect counts.at_most(limit) == (allowed.filter(count => count <= limit).max() else 0)
  expect counts.at_least(limit) == allowed.filter(count => count >= limit).min()
}
