// Finds the window in which the collector took the most time, wherever that window begins.
//
// Sliding a window to the end of a pause that it ends in gains at least as much as it loses, and so
// does sliding it back to the end of the last pause that it holds. So only the windows that end
// with a pause have to be measured, and only the pauses in the latest of those have to be kept.
part meter_proofs

import ./controller { Nanos, NanosOrZero }

// The collector has the processor from `start` until just before `end`.
pub data Pause { start: NanosOrZero, end: NanosOrZero } where start < end

pub spec fn paused_before(pauses: [Pause], time: Int) -> Int {
  pauses.sum(pause => min(pause.end, time) - min(pause.start, time))
}

pub spec fn paused_in(pauses: [Pause], start: Int, length: Int) -> Int {
  paused_before(pauses, start + length) - paused_before(pauses, start)
}

pub type WindowMeter {
  pub readonly length: Nanos,
  pub readonly worst_start: NanosOrZero = 0,
  pub readonly most_paused: Size = 0,
  pub readonly last_end: NanosOrZero = 0,
  pub readonly history: ProofOnly<List<Pause>> = proof_only([]),
  recent: Deque<Pause> = Deque(),
  recent_total: Int = 0,
}
  // The worst window lies within the run, it's measured exactly, and no window is worse.
  claim @worst_start + @length <= max(@length, @last_end)
  claim @most_paused == paused_in(@history, @worst_start, @length)
  claim every start: Int {
    if start >= 0 { paused_in(@history, start, @length) <= @most_paused }
  }

  claim are_in_order(@history, @last_end)
  claim is_recent(@recent, @recent_total, @history, max(@last_end - @length, 0))

pub fn WindowMeter.new(length: Nanos) -> WindowMeter {
  claim result.length == length and result.history == [] and result.last_end == 0

  WindowMeter { length }
}

pub fn WindowMeter.record(edit self, pause: Pause) {
  require pause.start >= @last_end
  claim @history == old @history + [pause] and @length == old @length

  spec earlier = @history
  @history = proof_only(@history + [pause])
  @last_end = pause.end
  @recent.push_back(pause)
  @recent_total += pause.end - pause.start

  start = max(pause.end - @length, 0)
  while @recent[0].end <= start {
    @recent_total -= @recent[0].end - @recent[0].start
    @recent.pop_front()
  }

  // The oldest pause may have begun before the window did.
  paused = @recent_total - max(start - @recent[0].start, 0)
  proof only_recent_pauses_count(@history, @history.size - @recent.size, start, start + @length)
  prove paused == paused_in(@history, start, @length)  // So the latest window is measured exactly.
  prove every other: Int {
    if other >= 0 {
      paused_in(earlier, other, @length) <= paused_in(@history, other, @length)
        and paused_in(@history, other, @length) <= max(paused_in(earlier, other, @length), paused)
    }
  } by {
    latest_window_is_worst(earlier, pause, other, @length)
  }

  if paused > @most_paused { (@most_paused, @worst_start) = (paused, start) }
}

pub fn WindowMeter.least_left(self) -> Int {
  claim result == @length - paused_in(@history, @worst_start, @length)

  @length - @most_paused
}
