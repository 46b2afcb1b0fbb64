// Rule 2 as a subscriber sees it. The proofs judge a change by the time at which it's decided, and
// these tests cover what can happen on either side of that.
import tasks
import server/scenarios { move_clock, set_disk_fault, wait }
import ./fixtures { hour }
import ./scenes {
  approval_of, approve, fetch_spans, officer, post_maneuver, set_clock, upload_orbit,
  with_satellite,
}

with scenarios

type Change = replacement | maneuver

// Spans are released from hour 10 to hour 14. The scene is given a draft for the second of them.
fn with_draft(scene: fn(Str)) {
  with_satellite(() => {
    expect approve(upload_orbit(10, 14)).status() == 200
    scene(upload_orbit(12, 14, 0.03))
  })
}

// Each of these would take away the span at hour 12, if that hadn't begun.
fn send(change: Change, draft: Str) {
  match change {
    :replacement => _ = officer().post("{draft}/release", approval_of(draft))
    :maneuver => expect post_maneuver(hour(13)).status() == 201
  }
}

// What a subscriber is given for the span at hour 12, if it's there.
fn second_span() -> List<Text>? {
  feed = fetch_spans("from={hour(12)}")
  if feed.int_at("spans.size") == 0 { return none }
  ["period", "x", "y", "z"].map(field => feed.json_at("spans.0.{field}"))
}

type Seconds = Int where 1 <= it <= 25

test "a span stays as it began, however late and slow a change is" (
  change: Change,
  lead: Seconds,
  saving: Seconds,
) {
  with_draft(draft => {
    set_clock(hour(12) - 1s * lead)
    set_disk_fault(:slow(1s * saving), optional: true)
    (_, as_begun) = tasks.all(
      () => send(change, draft),
      () => {
        wait(1s * lead)
        second_span()
      },
    )

    expect second_span() == as_begun
  })
}

type StepBack = Int where 1 <= it <= 59

test "a span stays as it began when the clock is stepped back by seconds" (
  change: Change,
  step: StepBack,
) {
  with_draft(draft => {
    set_clock(hour(12))
    as_begun = second_span()
    move_clock(-1s * step)
    send(change, draft)
    expect second_span() == as_begun
  })
}

test "a span can still be replaced or withdrawn shortly before it begins" {
  with_draft(draft => {
    original = second_span()
    set_clock(hour(12) - 61s)
    send(each(Change.all), draft)
    expect second_span() != original
  })
}
