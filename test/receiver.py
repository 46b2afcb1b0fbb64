#!/usr/bin/env python3
"""Sends the largest uploads to the built server, and reads its curves as a receiver would."""
import json
import math
import os
import subprocess
import time
import urllib.error
import urllib.request
from datetime import datetime, timezone

ANALYST, OFFICER = "analyst-token-0123456789", "officer-token-0123456789"
TOLERANCE = {"position_m": 0.05, "join_position_m": 0.001, "join_velocity_m_per_s": 0.0001}
MAX_POSITIONS = 50_000
START = int(time.time()) + 86_400


def call(method, path, token=None, body=None):
    headers = {"content-type": "application/json"}
    if token:
        headers["authorization"] = f"Bearer {token}"
    data = None if body is None else json.dumps(body).encode()
    request = urllib.request.Request(os.environ["URL"] + path, data, headers, method=method)
    try:
        with urllib.request.urlopen(request, timeout=60) as reply:
            return None if reply.status == 204 else json.load(reply)
    except urllib.error.HTTPError as refusal:
        raise AssertionError(f"{method} {path}: {refusal.code} {refusal.read()}")


def timestamp(seconds):
    return datetime.fromtimestamp(START + seconds, timezone.utc).strftime("%Y-%m-%dT%H:%M:%SZ")


def seconds_of(text):
    return datetime.fromisoformat(text.replace("Z", "+00:00")).timestamp() - START


def orbit(seconds):
    """A Keplerian orbit like a GPS satellite's, in meters."""
    axis, eccentricity, tilt = 26_560_000, 0.01, math.radians(55)
    anomaly = mean_anomaly = math.tau * seconds / 43_082
    for _ in range(8):
        anomaly = mean_anomaly + eccentricity * math.sin(anomaly)
    across = axis * math.sqrt(1 - eccentricity**2) * math.sin(anomaly)
    along = axis * (math.cos(anomaly) - eccentricity)
    return along, across * math.cos(tilt), across * math.sin(tilt)


def position(span, u):
    angle = math.acos(u)
    return [sum(c * math.cos(k * angle) for k, c in enumerate(span[axis])) for axis in "xyz"]


def all_spans(satellite):
    query = ""
    while True:
        page = call("GET", f"{satellite}/spans?limit=1000{query}")
        yield from page["spans"]
        if "next" not in page:
            return
        query = f"&from={page['next']}"


def positions_at(times, shift_m=lambda seconds: 0):
    def position_at(seconds):
        x, y, z = orbit(seconds)
        x += shift_m(seconds)
        return {"time": timestamp(seconds), "x": round(x, 3), "y": round(y, 3), "z": round(z, 3)}

    return [position_at(seconds) for seconds in times]


def release(satellite, upload):
    draft = f"{satellite}/drafts/" + call("POST", f"{satellite}/drafts", ANALYST, upload)["id"]
    preview = call("GET", f"{draft}/preview", OFFICER)
    assert preview["problems"] == [], preview["problems"]
    return call("POST", f"{draft}/release", OFFICER, {"revision": preview["revision"]})


def publish(satellite, step, span_seconds, degree):
    call("PUT", satellite, OFFICER, {"tolerance": TOLERANCE})
    positions = positions_at(range(0, MAX_POSITIONS * step, step))
    release(satellite, {"positions": positions, "span_seconds": span_seconds, "degree": degree})


def splice_at_twelfth_start(satellite, step, span_seconds, degree):
    """The update drifts, and only crosses the released orbit at the twelfth handover."""
    publish(satellite, step, span_seconds, degree)
    crossing = 12 * span_seconds
    positions = positions_at(
        range(span_seconds, span_seconds + MAX_POSITIONS * step, step),
        lambda seconds: 0.1 * (crossing - seconds) / span_seconds,
    )
    upload = {"positions": positions, "span_seconds": span_seconds, "degree": degree, "splice": {}}
    draft = release(satellite, upload)
    assert seconds_of(draft["period"]["start"]) == crossing, draft
    skipped = 11 * span_seconds // step
    assert draft["splice"] == {"skipped_before": skipped, "skipped_after": 0, "borrowed": []}, draft


def undo_discard(satellite, step, span_seconds, degree):
    positions = positions_at(range(0, MAX_POSITIONS * step, step))
    upload = {"positions": positions, "span_seconds": span_seconds, "degree": degree}
    uploaded = call("POST", f"{satellite}/drafts", ANALYST, upload)
    draft = f"{satellite}/drafts/{uploaded['id']}"
    preview = call("GET", f"{draft}/preview", OFFICER)
    call("DELETE", draft, OFFICER)
    assert call("POST", f"{draft}/restore", OFFICER) == uploaded
    assert call("GET", f"{draft}/preview", OFFICER) == preview


def check_curves(satellite, last_second):
    reached, previous = 0, None
    for span in all_spans(satellite):
        start, end = seconds_of(span["period"]["start"]), seconds_of(span["period"]["end"])
        assert start == reached, span
        for u in (-1, -0.987, -0.31, 0.577, 1):
            truth = orbit(start + (u + 1) / 2 * (end - start))
            assert math.dist(position(span, u), truth) <= TOLERANCE["position_m"], span
        if previous:
            assert math.dist(position(previous, 1), position(span, -1)) < 1e-6, span
        reached, previous = end, span
    assert reached == last_second


def start_server():
    settings = {"ANALYST_TOKENS": f"ann:{ANALYST}", "OFFICER_TOKENS": f"otto:{OFFICER}"}
    server = subprocess.Popen([os.environ["PROGRAM"]], env={**os.environ, **settings})
    for _ in range(300):
        try:
            call("GET", "/satellites")
            return server
        except OSError:
            time.sleep(0.1)
    server.kill()
    raise AssertionError("the server didn't start")


server = start_server()
try:
    publish("/satellites/MOST-SPANS", step=10, span_seconds=40, degree=3)
    publish("/satellites/TOP-DEGREE", step=300, span_seconds=14_400, degree=20)
    splice_at_twelfth_start("/satellites/MANY-SPLICED", step=10, span_seconds=50, degree=3)
    splice_at_twelfth_start("/satellites/TOP-SPLICED", step=300, span_seconds=12_300, degree=20)
    undo_discard("/satellites/MOST-SPANS", step=10, span_seconds=40, degree=3)
    server.kill()
    server.wait()
    server = start_server()
    check_curves("/satellites/MOST-SPANS", (MAX_POSITIONS - 1) * 10)
    check_curves("/satellites/TOP-DEGREE", (MAX_POSITIONS - 1) * 300)

    call("POST", "/satellites/MOST-SPANS/maneuvers", OFFICER, {"start": timestamp(100)})
    check_curves("/satellites/MOST-SPANS", 80)
    reply = call("GET", f"/satellites/MOST-SPANS/position?at={timestamp(400_000)}")
    assert (reply["status"], reply["reason"]) == ("unavailable", "withdrawn"), reply
finally:
    server.kill()
    server.wait()
