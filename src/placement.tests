// Compares the placement with a plain model of README.md's rules. Time is counted in ticks of 20
// seconds, so a minute is three of them.
import ./fit { Fit }
import ./fixtures { on_x, span_on_x, tick, ticks }
import ./state { Satellite }
import ./tolerance { Tolerance }

const limits = Tolerance { position_m: 1.0, join_position_m: 1.0, join_velocity_m_per_s: 1.0 }

type Tick = Int where 0 <= it <= 16
type Length = Int where 1 <= it <= 4
type Notice = Int where 0 <= it <= 8

// A maneuver is announced this many ticks before it starts, and archives what has ended by then.
data Burn { start: Tick, length: Length, notice: Notice }
type Burns = List<Burn> where it.size <= 2

// A released span, and any gap before it.
data Piece { gap: Length?, length: Length }

data World { state: State, timeline: Timeline, spans: List<(Int, Int)>, available: Set<Int> }

fn world_of(pieces: [Piece], burns: [Burn]) -> World {
  var timeline = Timeline(), reached = 0
  for piece in pieces {
    start = reached + (piece.gap else 0)
    reached = start + piece.length
    fit = Fit { spans: [span_on_x(ticks(start, reached), [0.0])], samples: [] }
    timeline.release(fit, none, limits, tick(-100))
  }

  for burn in burns {
    Burn { start, length, notice } = burn
    _ = timeline.withdraw(ticks(start, start + length), "burn", tick(start - notice))
  }

  spans = timeline.spans.map(span => {
    ((span.period.start - tick(0)) / 20s, (span.period.end - tick(0)) / 20s)
  })

  var available = Set<Int>()
  for (start, end) in spans {
    for at in start..end {
      if not timeline.withdrawals.any(gone => gone.period.has(tick(at))) { available.add(at) }
    }
  }

  var state = State {}
  state.save_satellite("G07", Satellite { tolerance: limits, timeline, revision: 0 })
  World { state, timeline: state.satellite("G07").timeline, spans, available }
}

fn World.is_available(self, start: Int, end: Int) -> Bool {
  every at in start..end { @available.has(at) }
}

fn World.handovers(self) -> List<Int> {
  @spans.filter(((start, end)) => @is_available(start, end)).map(span => span.1)
}

fn World.widest(self, times: [Int], not_before: Int, now: Int) -> (Int, Int)? {
  free = times.filter(at => not @spans.any(((start, end)) => start < at < end))
  starts = @handovers().filter(at => times[0] - at <= times[1] - times[0])
    + free.filter(at => @available.has(at - 1) or not [2, 3].any(by => @available.has(at - by)))

  last = times[times.size - 1]
  rejoins = @spans.map(span => span.0).filter(at => @available.has(at))
  ends = rejoins.filter(at => at - last <= last - times[times.size - 2])
    + free.filter(at => @available.has(at) or not [1, 2].any(by => @available.has(at + by)))
  cut_short = @spans.filter(((start, end)) => not @is_available(start, end)).map(span => span.0)

  first = try starts
    .filter(at => at >= not_before and at > now + 3 and tick(at) > @timeline.changed_at)
    .min()
  final = try ends.filter(at => times.has(at) or not cut_short.has(at)).max()
  if first < final { (first, final) } else { none }
}

fn World.later(self, start: Int, end: Int) -> List<Int> {
  @handovers().filter(at => start < at < end and @is_available(start, at))
}

fn World.compare(self, times: [Int], not_before: Int, now: Int) -> Period? {
  samples = times.map(at => Sample { time: tick(at), position: on_x(0.0) })
  found = widest_period(@state, "G07", @timeline, samples, tick(not_before), tick(now))
  expected = @widest(times, not_before, now)
  expect found == expected.map(((start, end)) => ticks(start, end))
  if expected is some((start, end)) {
    expect later_starts(@timeline, ticks(start, end)) == @later(start, end).map(at => tick(at))
  }

  found
}

test "a splice is placed as the model says" (pieces: [Piece; 5], burns: Burns, steps: [Length; 4]) {
  world = world_of(pieces, burns)
  for first in -6..20 {
    times = List.filled_by(5, i => first + steps[..i].sum())
    for limit in -8..20 {
      _ = world.compare(times, limit, -50)
      _ = world.compare(times, -50, limit)
    }
  }
}

test "a splice ends at a span that's been cut short only if it has a position there" {
  world = world_of([Piece { gap: 4, length: 4 }], [Burn { start: 5, length: 1, notice: 4 }])
  expect world.compare([0, 2, 4, 6], -50, -50) == ticks(2, 4)
  expect world.compare([0, 2, 3, 6], -50, -50) is none
}

test "the break before a splice may start at an archived span" {
  world = world_of([Piece { gap: none, length: 4 }], [Burn { start: 12, length: 1, notice: 8 }])
  expect world.timeline.spans.is_empty()
  expect world.compare([4, 5, 6, 7, 8], -50, -50) == ticks(7, 8)
}
