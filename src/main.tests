import tasks
import server/access_test { Customer }
import server/request_search
import server/scenarios { Reply, anonymous, run_command }
import ./fixtures { hour, hours, orbit_samples }
import ./scenes {
  analyst, approval_of, approve, availability, fetch_spans, officer, post_draft, post_maneuver,
  post_samples, upload_body, upload_orbit, with_satellite,
}

with scenarios

test "the server doesn't start if one person has both roles" {
  scenarios.run(main, autostart: false, () => {
    officers = each("ann:other-token-0123456789", "otto:ann-token-0123456789")
    ended = run_command("ANALYST_TOKENS=ann:ann-token-0123456789 OFFICER_TOKENS={officers}")
    expect ended.exit_code == 2
  })
}

test "of two overlapping drafts that are released at once, only one goes out" {
  with_satellite(() => {
    rivals = [upload_orbit(10, 14), upload_orbit(11, 15)]
    approval = approval_of(rivals[0])
    statuses = simulate(only: [], () => {
      tasks.map_index(2, i => officer().post("{rivals[i]}/release", approval).status())
    })

    expect statuses.sorted() == [200, 409]
    expect availability(10, 15) == if statuses[0] == 200 { "####." } else { ".####" }
  })
}

test "a release that races a maneuver never brings back the withdrawn time" {
  with_satellite(() => {
    expect approve(upload_orbit(10, 14)).status() == 200
    draft = upload_orbit(12, 14)
    approval = approval_of(draft)
    _ = simulate(only: [], () => {
      tasks.all(() => officer().post("{draft}/release", approval), () => post_maneuver(hour(13)))
    })

    expect availability(10, 14) == "##ww"
  })
}

test "an upload is refused if a maneuver is saved while it's being fitted" {
  with_satellite(() => {
    if each(false, true) { expect approve(upload_orbit(10, 14)).status() == 200 }
    body = upload_body(orbit_samples(hours(12, 14)), each("", `"splice":{},`))
    listed = analyst().get("/satellites/G07/drafts").body

    // The upload reads the satellite while the maneuver waits for the disk, and is saved after it.
    scenarios.set_disk_fault(:slow(2s))
    (announced, uploaded) = tasks.all(
      () => post_maneuver(hour(13)),
      () => {
        scenarios.wait(1s)
        post_draft(body)
      },
    )

    expect announced.status() == 201 and uploaded.status() == 409
    expect uploaded.text_at("error") == "satellite_changed"
    expect analyst().get("/satellites/G07/drafts").body == listed
    expect post_draft(body).status() == 201
  })
}

test "a span that begins while a release is being saved isn't rewritten" {
  with_satellite(() => {
    expect approve(upload_orbit(10, 14)).status() == 200
    draft = upload_orbit(12, 14, 0.03)
    approval = approval_of(draft)
    scenarios.move_clock(hour(12) - 1s - Clock.now())

    scenarios.set_disk_fault(:slow(3s), optional: true)
    (_, in_use) = tasks.all(
      () => officer().post("{draft}/release", approval),
      () => {
        scenarios.wait(2s)
        fetch_spans()
      },
    )

    expect in_use.text_at("spans.0.period.start") == "{hour(12)}"
    expect fetch_spans().json_at("spans.0") == in_use.json_at("spans.0")
  })
}

fn post_once(path: Str, body: Str) -> Reply {
  officer().with_header("idempotency-key", path).post(path, body)
}

test "whatever fails, a release is all or nothing, and a retry doesn't repeat it" {
  set_time_limit(120s)
  with_satellite(() => {
    expect post_maneuver(hour(10), hour(14)).status() == 201
    draft = upload_orbit(10, 14)
    approval = approval_of(draft)
    reply = simulate(() => post_once("{draft}/release", approval))

    is_released = officer().get(draft).text_at("status") == "released"
    expect is_released or reply.end is not :status(200)
    expect availability(10, 14) == if is_released { "####" } else { "wwww" }
    expect post_once("{draft}/release", approval).status() == 200
    expect fetch_spans().int_at("revision") == 3
  })
}

test "a maneuver that can't be saved is refused, and can be sent again" {
  with_satellite(() => {
    expect approve(upload_orbit(10, 14)).status() == 200
    scenarios.set_disk_fault(:full)
    expect post_maneuver(hour(12)).status() == 507
    expect availability(10, 14) == "####"
    scenarios.set_disk_fault(:ok)
    scenarios.wait(1s)  // as the reply's Retry-After says
    expect post_maneuver(hour(12)).status() == 201
    expect availability(10, 14) == "##ww"
  })
}

// Leaves released spans, withdrawn time, and open and discarded drafts for the search to start
// from.
fn set_up_staff(_name: Str) -> Customer {
  expect approve(upload_orbit(10, 14)).status() == 200
  plan = `{"start":"2027-03-01T13:00:00Z","note":"station keeping"}`
  expect officer().post("/satellites/G07/maneuvers", plan).status() == 201
  body = upload_body(orbit_samples(hours(12, 14)), `"span_seconds":7200,"degree":10,`)
  expect post_draft(body).status() == 201
  splice = `"splice":{"not_before":"2027-03-01T11:00:00Z"},`
  expect post_samples(orbit_samples(hours(11, 13)), splice).status() == 201
  expect officer().delete(upload_orbit(14, 16)).status() == 204
  Customer {
    people: [officer(), analyst()],
    refused: [
      (
        analyst(),
        "POST PUT PATCH DELETE /* except /satellites/:name/drafts /satellites/:name/drafts/:id /satellites/:name/drafts/:id/restore",
      ),
      (officer(), "POST /satellites/:name/drafts"),
      (anonymous(), "POST PUT PATCH DELETE /*"),
      (
        anonymous(),
        "/* except /healthz /satellites /satellites/:name/spans /satellites/:name/position",
      ),
    ],
  }
}

test "each role is refused on every route that isn't its own" {
  set_time_limit(5m)
  access_test.run(with_satellite, set_up_staff, [:shared("/*")])
}

test "no sequence of requests breaks a rule" (seed: request_search.Seed) {
  request_search.run(with_satellite, seed, set_up_staff)
}
