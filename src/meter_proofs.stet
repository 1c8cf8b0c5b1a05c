part of meter

spec fn are_in_order(pauses: [Pause], last_end: Int) -> Bool {
  (every pause in pauses { pause.end <= last_end }) and every later in 0..pauses.size {
    every earlier in 0..later { pauses[earlier].end <= pauses[later].start }
  }
}

spec fn total_length(pauses: [Pause]) -> Int { pauses.sum(pause => pause.end - pause.start) }

// `recent` is the end of the history, and the pauses before it were over by `start`.
spec fn is_recent(recent: Deque<Pause>, total: Int, history: [Pause], start: Int) -> Bool {
  dropped = history.size - recent.size
  dropped >= 0
    and total == total_length(history[dropped..])
    and (every at in 0..recent.size { recent[at] == history[dropped + at] })
    and every at in 0..dropped { history[at].end <= start }
}

proof fn only_recent_pauses_count(pauses: [Pause], first: Int, start: Int, end: Int) {
  require are_in_order(pauses, end), 0 <= first < pauses.size, start < pauses[first].end
  require every at in 0..first { pauses[at].end <= start }

  claim paused_before(pauses, end) - paused_before(pauses, start)
    == total_length(pauses[first..]) - max(start - pauses[first].start, 0)

  before_last = pauses[..pauses.size - 1]
  if first < before_last.size { only_recent_pauses_count(before_last, first, start, end) }
}

// Pauses don't overlap, so they can't take more time than passes.
proof fn pauses_fit(pauses: [Pause], last_end: Int, from: Int, to: Int) {
  require are_in_order(pauses, last_end), from <= to

  claim 0
    <= paused_before(pauses, to) - paused_before(pauses, from)
    <= min(to, last_end) - min(from, last_end)

  if pauses.last() is some(last) { pauses_fit(pauses[..pauses.size - 1], last.start, from, to) }
}

// A new pause can only add to a window, and can't make it worse than the one that ends with it.
proof fn latest_window_is_worst(earlier: [Pause], pause: Pause, start: Int, length: Int) {
  require are_in_order(earlier, pause.start), start >= 0, length > 0

  claim paused_in(earlier, start, length) <= paused_in(earlier + [pause], start, length)
  claim paused_in(earlier + [pause], start, length) <= max(
    paused_in(earlier, start, length),
    paused_in(earlier + [pause], max(pause.end - length, 0), length),
  )

  latest = max(pause.end - length, 0)
  (low, high) = (min(start, latest), max(start, latest))
  pauses_fit(earlier, pause.start, low, high)
  pauses_fit(earlier, pause.start, low + length, high + length)
}
