// Writes that are repeated with their idempotency key.
import server/scenarios { power_loss, wait }
import ./fixtures { clock }
import ./scenes { approve, officer, position_at, upload_circle, with_satellite }

with scenarios

test "a maneuver that's repeated within seven days doesn't withdraw its replacement" {
  with_satellite(() => {
    expect approve(upload_circle(clock("00:00"), clock("06:00"))).status() == 200
    careful = officer().with_header("idempotency-key", "burn")
    (path, plan) = ("/satellites/G07/maneuvers", `{"start":"2040-01-01T04:00:00Z"}`)
    first = careful.post(path, plan)
    expect approve(upload_circle(clock("04:00"), clock("06:00"))).status() == 200

    wait(25h)
    expect careful.post(path, plan).body == first.body
    wait(24h * 6 + 23h - 25h)
    power_loss()
    scenarios.start([])
    last = careful.post(path, plan)
    expect last.status() == 201 and last.body == first.body

    expect officer().get(path).int_at("maneuvers.size") == 1
    expect position_at(clock("05:00")).text_at("status") == "available"
  })
}
