fn entry(rate: u8, order: Int) -> Entry {
  rank = Rank { rate, is_stray: false, loss_per_relief: 0.0, starting_rate: 0 }
  Entry { rank, order, node: order }
}

test "a queue gives the lowest rank first, and the oldest among equals" (
  first: List<u8>,
  later: List<u8>,
) {
  var waiting = List.filled_by(first.size, at => entry(first[at], at))
  var queue = Queue(waiting)
  for at, rate in later {
    queue.push(entry(rate, first.size + at))
    waiting.push(entry(rate, first.size + at))
    if at % 2 == 0 { continue }
    next = waiting.find_min_by(one => one.rank.rate) else panic("one was just pushed")
    expect queue.pop() == waiting.remove(next)
  }

  for next in waiting.sorted_by(one => one.rank.rate) { expect queue.pop() == next }
  expect queue.pop() is none
}
