// These break each rule in `State.rules` on purpose, since no route does.
import ./fixtures { hour, hours, resting }

const limits = Tolerance { position_m: 5.0, join_position_m: 1.0, join_velocity_m_per_s: 1.0 }

fn timeline_of(start: Int, end: Int, x: F64 = 0.0) -> Timeline {
  var timeline = Timeline()
  timeline.release(resting(start, end, x), none, limits, hour(9))
  timeline
}

fn starting_state(last_closed_as: DraftStatus) -> State {
  var state = State {}
  state.save_satellite("G07", Satellite {
    tolerance: limits,
    timeline: timeline_of(12, 18),
    revision: 0,
  })

  state.ended_spans.insert(("G07", hour(2)), resting(0, 2, 0.0).spans[0])
  uploaded = Stamp { by: "ann", at: hour(9) }
  draft = Draft { period: hours(10, 12), uploaded, status: :discarded }
  state.drafts.insert(("G07", "a"), draft)
  state.drafts.insert(("G07", "last"), Draft { ..draft, status: last_closed_as })
  state.restorable.put("G07", "last")
  state
}

// The name of the rule that refuses an edit at hour 14, or "" if they all allow it.
fn broken_rule(
  role: Int = access.officer_role,
  last_closed_as: DraftStatus = :discarded,
  make_edit: fn(edit State),
) -> Text {
  before = starting_state(last_closed_as)
  var after = copy before, tx = saved_state.fake_tx("someone", hour(14), role)
  make_edit(edit after)
  saved_state.run_rules(before, after, edit tx)
  if tx.broken_rule is some(rule) { "{rule}" } else { "" }
}

fn State.edit_satellite(edit self, change: fn(edit Satellite)) {
  expect @satellites.update("G07", change)
}

test "only a duty officer changes a satellite" {
  role = each(access.analyst_role, access.officer_role)
  broken = broken_rule(role, state => state.edit_satellite(satellite => satellite.revision += 1))
  expect broken.contains("only a duty officer") == (role == access.analyst_role)
}

test "only a duty officer adds to the archive, which subscribers read too" {
  role = each(access.analyst_role, access.officer_role)
  broken = broken_rule(role, state => {
    state.ended_spans.insert(("G07", hour(4)), resting(2, 4, 0.0).spans[0])
  })

  expect broken.contains("only a duty officer") == (role == access.analyst_role)
}

test "a closed draft isn't opened again" {
  broken = broken_rule(state => {
    _ = state.drafts.update(("G07", "a"), draft => { draft.status = :open })
  })

  expect broken.contains("a closed draft")
}

test "a released or voided draft isn't opened again, even if it's marked as restorable" {
  status = each(DraftStatus.discarded, :released, :voided)
  broken = broken_rule(last_closed_as: status, state => {
    _ = state.drafts.update(("G07", "last"), draft => { draft.status = :open })
  })

  expect broken.contains("a closed draft") == (status is not :discarded)
}

test "a restorable draft isn't changed in any other way" {
  expect broken_rule(state => state.drafts.remove(("G07", "last"))).contains("a closed draft")
  (status, end) = each((DraftStatus.released, 12), (:voided, 12), (:open, 14))
  broken = broken_rule(state => {
    _ = state.drafts.update(("G07", "last"), draft => {
      draft.status = status
      draft.period = hours(10, end)
    })
  })

  expect broken.contains("a closed draft")
}

fn rule_against(timeline: Timeline) -> Text {
  broken_rule(state => state.edit_satellite(satellite => { satellite.timeline = timeline }))
}

test "a span that has begun isn't dropped or changed, even by swapping the whole timeline" {
  expect rule_against(timeline_of(12, 16)) == ""
  expect rule_against(timeline_of(12, 14)).contains("has begun")
  expect rule_against(timeline_of(14, 18)).contains("has begun")
  expect rule_against(timeline_of(12, 18, 0.5)).contains("has begun")
  expect broken_rule(state => state.satellites.remove("G07")).contains("has begun")
}

test "an archived span isn't removed" {
  expect broken_rule(state => state.ended_spans.remove(("G07", hour(2)))).contains("archived")
}
