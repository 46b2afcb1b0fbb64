import ./fixtures { clock }
import ./state { Satellite }
import ./tolerance { Tolerance }

test "a start may be past by exactly 60 seconds, and an end has to be later than now" {
  now = clock("01:00")
  (start, end, is_accepted): (Moment, Moment?, Bool) = each(
    (now - 60s, none, true),
    (now - 60s - 1us, none, false),
    (now - 1s, now + 1us, true),
    (now - 1s, now, false),
  )

  var state = State {}
  tolerance = Tolerance { position_m: 1.0, join_position_m: 1.0, join_velocity_m_per_s: 1.0 }
  state.save_satellite("G07", Satellite { tolerance, timeline: Timeline(), revision: 0 })
  (plan, announced) = (Plan { start, end, note: "unplanned" }, Stamp { by: "otto", at: now })
  if is_accepted {
    expect announce(edit state, "G07", "burn", plan, announced).plan == Plan { ..plan, start: now }
  } else {
    expect announce(edit state, "G07", "burn", plan, announced) fails e
      and e.client_code() == "already_begun"
  }
}
