import server/scenarios { Reply, anonymous }
import ./fixtures {
  circle, clock, during, from_midnight, hours, orbit_samples, rounded, sampled, still,
}
import ./scenes {
  analyst, approve, fetch_spans, officer, path_of, position_at, post_draft, post_samples,
  refusal_of, upload_body, with_satellite,
}

with scenarios

test "positions that can't be fitted are refused, and nothing is saved" {
  with_satellite(() => {
    var samples = orbit_samples(hours(10, 12))
    expect refusal_of(post_samples([])) == "422 too_few_positions"
    expect refusal_of(post_samples(samples.reversed())) == "422 out_of_order"
    expect refusal_of(post_samples(samples, `"span_seconds":600,`)) == "422 too_sparse"
    for options in [`"degree":2,`, `"degree":21,`, `"span_seconds":0,`] {
      expect post_samples(samples, options).status() == 400
    }

    samples[3].position.y = 1e300
    expect post_samples(samples).text_at("field") == "positions[3].y"
    expect analyst().get("/satellites/G07/drafts").int_at("drafts.size") == 0
  })
}

fn post_circle(count: Size, step: Duration, degree: Degree) -> Reply {
  samples = rounded(sampled(from_midnight(step * (count - 1)), step, circle))
  post_samples(samples, "\"degree\":{degree},")
}

test "at degree 20, it takes 41 positions to settle what lies between them" {
  with_satellite(() => {
    for refused in [post_circle(22, 5m, 20), post_circle(40, 3m, 20)] {
      expect refused.status() == 422 and refused.text_at("error") == "too_sparse"
      expect refused.text_at("message").contains(" 1/40 ")
    }

    expect approve(path_of(post_circle(41, 3m, 20))).status() == 200
    expect fetch_spans().int_at("spans.size") == 1
    for seconds in 0..7200 by 20 {
      time = clock("00:00") + 1s * seconds
      told = json.decode<Vector>(position_at(time).json_at("position"))
      expect (told - circle(time)).length() <= 0.005
    }
  })
}

test "degree 12 takes 16 positions, and degree 10 takes 12" {
  with_satellite(() => {
    refused = post_circle(15, 5m, 12)
    expect refused.status() == 422 and refused.text_at("error") == "too_sparse"
    expect post_circle(16, 5m, 12).status() == 201
    expect post_circle(12, 5m, 10).status() == 201
  })
}

test "an upload with too few positions is told how many are enough" {
  with_satellite(() => {
    (degree, needed) = each((3, 5), (10, 12), (12, 16), (20, 41))
    refused = post_circle(degree + 1, 3m, degree)
    expect refusal_of(refused) == "422 too_few_positions"
    expect refused.text_at("message") == "degree {degree} needs at least {needed} positions"
    expect post_circle(needed, 3m, degree).status() == 201
  })
}

test "an end with too few positions for its degree joins the span before it" {
  with_satellite(() => {
    expect approve(path_of(post_circle(71, 3m, 20))).status() == 200
    expect fetch_spans().int_at("spans.size") == 1
    expect fetch_spans().json_at("spans.0.period") == json.encode(during("00:00", "03:30"))
  })
}

test "an upload can't have over 50,000 positions" {
  with_satellite(() => {
    samples = still(from_midnight(5m * 50_000))
    refused = post_samples(samples)
    expect samples.size == 50_001 and refusal_of(refused) == "400 bad_request"
    expect refused.text_at("field") == "positions"
  })
}

// The circle from 00:00 to 06:00, with its position for 00:05 at another time.
fn post_with_time(written: Str, options: Str = "") -> Reply {
  body = upload_body(rounded(sampled(during("00:00", "06:00"), 5m, circle)), options)
  post_draft(body.replace("00:05:00.000Z", written))
}

test "a position's time can't have digits past the microsecond, even if a splice would skip it" {
  with_satellite(() => {
    options = each("", `"splice":{"not_before":"2040-01-01T01:00:00Z"},`)
    for written in ["00:05:00.000000900Z", "00:04:59.999999721Z"] {
      refused = post_with_time(written, options)
      expect refusal_of(refused) == "400 bad_request"
      expect refused.text_at("field") == "positions[1].time"
      expect refused.text_at("message").contains("microsecond")
    }

    expect analyst().get("/satellites/G07/drafts").int_at("drafts.size") == 0
    for written in ["00:05:00.000000000Z", "00:05:00.000001Z"] {
      expect post_with_time(written, options).status() == 201
    }
  })
}

test "every other time has its extra digits dropped" {
  with_satellite(() => {
    late = "2040-01-01T01:00:00.000000900Z"
    expect approve(path_of(post_with_time("00:05:00Z"))).status() == 200
    expect anonymous().get("/satellites/G07/position?at={late}").body
      == position_at(clock("01:00")).body
    expect fetch_spans("from={late}").body == fetch_spans("from={clock("01:00")}").body
    spliced = post_with_time("00:05:00Z", `"splice":{"not_before":"2040-01-01T02:00:00.0000009Z"},`)
    expect spliced.text_at("period.start") == "{clock("02:00")}"
    announced = officer().post("/satellites/G07/maneuvers", "\{\"start\":\"{late}\"}")
    expect announced.text_at("plan.start") == "{clock("01:00")}"
  })
}

type Digit = Int where 0 <= it <= 9
type Digits = List<Digit> where 1 <= it.size <= 6
type Zeros = Int where 0 <= it <= 20

test "a position's time is read exactly as it's written, or else refused" (
  leading: Digits,
  zeros: Zeros,
  trailing: Digits?,
) {
  digits = leading + List.filled(zeros, 0) + (trailing else [])
  (minute, zone) = each(("00:05", "Z"), ("05:35", "+05:30"), ("01:05", "+01"))
  written = "2040-01-01T{minute}:00.{digits.map(digit => "{digit}").join("")}{zone}"
  read =
    json.try_decode<Upload>("\{\"positions\":[\{\"time\":\"{written}\",\"x\":0,\"y\":0,\"z\":0}]}")

  var exact = clock("00:05"), is_too_fine = false
  for place, digit in digits {
    if place < 6 {
      exact += 1us * digit * 10.pow(5 - place)
    } else if digit != 0 {
      is_too_fine = true
    }
  }

  expect read.map(upload => upload.prediction().samples[0].time)
    == if is_too_fine { none } else { some(exact) }
}
