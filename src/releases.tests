import server/scenarios { anonymous, move_clock }
import ./fixtures {
  after_burn, clock, during, hour, hours, orbit, orbit_samples, resting, rounded, sampled, still,
}
import ./scenes {
  analyst, approval_of, approve, fetch_spans, officer, refusal_of, register, upload_orbit,
  upload_samples, upload_still, usual_settings, with_satellite,
}
import ./timeline { Timeline }
import ./tolerance { Sample }

with scenarios

test "a preview shows the errors, the joins and what would be replaced" {
  with_satellite(() => {
    expect approve(upload_orbit(10, 16)).text_at("status") == "released"
    draft = upload_orbit(12, 14, 0.03)
    seen = officer().get("{draft}/preview")
    shown = json.decode<Preview>(seen.body)
    expect shown.problems.is_empty() and shown.gaps.is_empty() and shown.replaces == [hours(12, 14)]
    expect shown.spans[0].errors.positions == 25 and 0.029 < shown.spans[0].errors.max_m < 0.031
    expect shown.joins.map(join => join.time) == [hour(12), hour(14)]
    expect shown.joins.all(join => join.position_m < 1e-6 and join.velocity_m_per_s < 1e-9)
    expect approve(draft).text_at("closed.by") == "otto"
  })
}

test "a preview lists the gap after a span that has been archived" {
  with_satellite(() => {
    expect approve(upload_orbit(10, 12)).status() == 200
    move_clock(3h)
    expect approve(upload_orbit(20, 22)).status() == 200
    shown = json.decode<Preview>(officer().get("{upload_orbit(16, 20)}/preview").body)
    expect shown.gaps == [hours(12, 16)]
  })
}

test "it lists no gap before a draft that an archived span reaches past the start of" {
  with_satellite(() => {
    for start in [10, 16] {
      expect approve(upload_orbit(start, start + 2)).status() == 200
    }

    move_clock(10h)
    expect approve(upload_orbit(22, 24)).status() == 200  // This archives the first two.
    (start, gaps): (Int, List<Period>) = each(
      (13, [hours(14, 22)]),
      (17, [hours(18, 22)]),
      (18, [hours(19, 22)]),
      (19, [hours(18, 19), hours(20, 22)]),
    )

    preview = officer().get("{upload_orbit(start, start + 1)}/preview")
    expect json.decode<Preview>(preview.body).gaps == gaps
  })
}

test "a draft with one stray position can be previewed, but not released" {
  with_satellite(() => {
    var samples = orbit_samples(hours(10, 14))
    samples[36].position.z += 0.1
    draft = upload_samples(samples)
    expect officer().get("{draft}/preview").text_at("problems.0.time") == "{hour(13)}"
    expect refusal_of(approve(draft)) == "409 position_out_of_tolerance"
    expect officer().get(draft).text_at("status") == "open"
  })
}

test "a prediction that runs a few seconds past a span's end is released" {
  with_satellite(() => {
    samples = rounded(sampled(Period { start: hour(10), end: hour(12) + 22s }, 2s, orbit))
    expect approve(upload_samples(samples)).status() == 200
  })
}

test "a draft that jumps, splits a span or has begun is refused" {
  with_satellite(() => {
    expect approve(upload_orbit(10, 16)).status() == 200
    expect refusal_of(approve(upload_orbit(16, 18, 3.0))) == "409 join_out_of_tolerance"
    expect refusal_of(approve(upload_orbit(13, 16))) == "409 splits_span"

    late = upload_orbit(12, 14)
    approval = approval_of(late)
    move_clock(3h)
    expect refusal_of(officer().post("{late}/release", approval)) == "409 already_begun"
  })
}

test "a preview lists a draft's problems in a fixed order, and the release is told the first" {
  with_satellite(() => {
    expect approve(upload_still("00:00", "04:00")).status() == 200
    expect approve(upload_still("08:00", "10:00")).status() == 200
    var samples = still(during("03:00", "07:59:30"))
    samples[12].position.x += 1.0  // at 04:00
    draft = upload_samples(samples)

    shown = json.decode<Preview>(officer().get("{draft}/preview").body)
    expect shown.problems.map(problem => problem.kind)
      == [:splits_span, :position_out_of_tolerance, :join_out_of_tolerance, :break_too_short]
    expect [0, 2, 3].map(i => shown.problems[i].time)
      == [clock("03:00"), clock("05:00"), clock("07:59:30")]
    expect shown.gaps == [during("07:59:30", "08:00")]
    expect refusal_of(approve(draft)) == "409 splits_span"
  })
}

test "a short break that's already released stays, and only stops a draft beside it" {
  tolerance = Tolerance { position_m: 1.0, join_position_m: 1.0, join_velocity_m_per_s: 1.0 }
  var span = resting(12, 14, 5000.0).spans[0], timeline = Timeline(), state = State {}
  span.period = Period { start: hour(12) + 1ms, end: hour(14) }
  late = Fit { spans: [span], samples: [] }
  for fit in [resting(10, 12, 0.0), late] { timeline.release(fit, none, tolerance, hour(9)) }
  state.save_satellite("G07", Satellite { tolerance, timeline, revision: 0 })

  sequel = resting(14, 16, 5000.0)
  publish(edit state, "G07", state.satellite("G07"), sequel, hour(9))
  expect publish(edit state, "G07", state.satellite("G07"), late, hour(9)) fails e
    and e == Problem { kind: :break_too_short, time: hour(12) }
  expect state.satellite("G07").timeline.spans == timeline.spans + sequel.spans
}

test "a jump in velocity isn't hidden between a draft's first two positions" {
  with_satellite(() => {
    expect approve(upload_orbit(10, 12)).status() == 200
    samples = sampled(hours(12, 14), 3m, time => after_burn(time, 0.01))
    draft = upload_samples(samples, `"degree":20,`)
    shown = json.decode<Preview>(officer().get("{draft}/preview").body)
    expect 0.0099 < shown.joins[0].velocity_m_per_s < 0.0101
    expect refusal_of(approve(draft)) == "409 join_out_of_tolerance"
  })
}

test "joins are measured against what's released now, and not at the upload" {
  with_satellite(() => {
    (first, second) = (upload_orbit(10, 12), upload_orbit(12, 14, 0.03))
    old_approval = approval_of(second)
    expect approve(first).status() == 200
    expect refusal_of(officer().post("{second}/release", old_approval)) == "409 satellite_changed"
    expect refusal_of(approve(second)) == "409 join_out_of_tolerance"
    expect approve(upload_orbit(12, 14, 0.03)).status() == 200
  })
}

test "a tightened tolerance applies to drafts that are already open" {
  with_satellite(() => {
    draft = upload_orbit(10, 12)
    old_approval = approval_of(draft)
    _ = officer().put("/satellites/G07", usual_settings.replace("0.05", "1e-9"))
    expect refusal_of(officer().post("{draft}/release", old_approval)) == "409 satellite_changed"
    expect refusal_of(approve(draft)) == "409 position_out_of_tolerance"
  })
}

test "saving the same tolerance again puts a preview out of date" {
  with_satellite(() => {
    expect approve(upload_still("00:00", "06:00")).status() == 200
    draft = upload_still("00:00", "02:00")
    expect fetch_spans().int_at("revision") == 2
    expect register("G07").status() == 200
    expect fetch_spans().int_at("revision") == 3
    expect refusal_of(officer().post("{draft}/release", `{"revision":2}`))
      == "409 satellite_changed"
  })
}

test "only an officer releases a draft, and only once" {
  with_satellite(() => {
    draft = upload_orbit(10, 12)
    approval = approval_of(draft)
    expect anonymous().get("{draft}/preview").status() == 401
    expect anonymous().post("{draft}/release", approval).status() == 401
    expect analyst().post("{draft}/release", approval).status() == 403
    expect officer().post("{draft}/release", approval).status() == 200
    expect refusal_of(officer().post("{draft}/release", approval)) == "409 draft_closed"
  })
}
