#!/usr/bin/env python3
"""Runs two copies of the built server on one database, with the largest sweep, blank and study."""
import json
import math
import os
import secrets
import subprocess
import time
import urllib.error
import urllib.request
from concurrent.futures import ThreadPoolExecutor

ADMIN = secrets.token_hex(16)
PORTS = [int(os.environ["PORT"]), int(os.environ["PORT"]) + 1]
MAX_POINTS, MAX_SWEEPS, MAX_BLANKS = 100_000, 1000, 1000
DIFFUSION = 2.4e-5


def call(token, method, path, body=None, copy=0, indent=None):
    request = urllib.request.Request(
        f"http://127.0.0.1:{PORTS[copy]}{path}",
        method=method,
        data=None if body is None else json.dumps(body, indent=indent).encode(),
        headers={"authorization": f"Bearer {token}", "content-type": "application/json"},
    )
    try:
        with urllib.request.urlopen(request, timeout=60) as reply:
            return reply.status, json.loads(reply.read() or "null")
    except urllib.error.HTTPError as refusal:
        return refusal.code, json.loads(refusal.read())


def must(status, reply):
    assert reply[0] == status, reply
    return reply[1]


def wait_for(what, attempt):
    deadline = time.monotonic() + 90
    while not (answer := attempt()):
        assert time.monotonic() < deadline, f"gave up waiting for {what}"
        time.sleep(0.1)
    return answer


def is_up(port):
    try:
        return urllib.request.urlopen(f"http://127.0.0.1:{port}/healthz", timeout=5).status == 200
    except OSError:
        return False


def sweep(rate, size):
    """Two bell-shaped peaks 60 mV apart, as high as the textbook's i = 2.686e5 A C sqrt(D v)."""
    height = 2.686e5 * 0.07 * 1e-6 * math.sqrt(DIFFUSION * rate)
    half = size // 2
    rising = [0.5 * (i + 1) / half for i in range(half)]
    falling = [0.5 - 0.5 * (i + 1) / (size - half) for i in range(size - half)]
    points = [[e, height * math.exp(-(((e - 0.28) / 0.05) ** 2))] for e in rising]
    points += [[e, -0.914 * height * math.exp(-(((e - 0.22) / 0.05) ** 2))] for e in falling]
    return {"scan_rate_v_per_s": rate, "area_cm2": 0.07, "concentration_mmol_per_l": 1, "points": points}


def background(rate, potential, is_forward):
    """A charging current, on a slope that puts the largest current at the turn."""
    return (1 if is_forward else -1) * 3e-5 * rate + 1e-3 * potential


def charged_sweep(rate, size):
    plain = sweep(rate, size)
    points = [[e, i + background(rate, e, at < size // 2)] for at, (e, i) in enumerate(plain["points"])]
    return {**plain, "points": points}


def blank(rate, size):
    """It goes further than a sweep, so that their points are at different potentials."""
    half = size // 2
    potentials = [0.53 * i / (half - 1) for i in range(half)]
    potentials += [0.53 - 0.53 * (i + 1) / (size - half) for i in range(size - half)]
    points = [[e, background(rate, e, at < half)] for at, e in enumerate(potentials)]
    return {"scan_rate_v_per_s": rate, "area_cm2": 0.07, "points": points}


def add_study(token):
    details = {"compound": "ferrocene", "solvent": "acetonitrile", "date": "2027-01-07"}
    return "/studies/" + must(201, call(token, "POST", "/studies", details))["id"]


def result_of(token, study):
    def settled():
        shown = must(200, call(token, "GET", study))
        return shown["status"] != "pending" and shown

    return wait_for("a result", settled)


def check_coefficient(token, study, expected=DIFFUSION):
    result = result_of(token, study)
    assert result["status"] == "reported", result
    assert abs(result["diffusion_cm2_per_s"] / expected - 1) < 0.001, result


def check_correction(token, study):
    """Twice the area and twice the concentration each take the coefficient to a quarter."""
    must(200, call(token, "PATCH", f"{study}/sweeps", {"area_cm2": 0.14, "concentration_mmol_per_l": 2}, copy=1))
    check_coefficient(token, study, DIFFUSION / 16)


def check_largest_sweeps(token):
    study = add_study(token)
    for rate in [0.05, 0.2, 1.0]:
        sent = sweep(rate, MAX_POINTS)
        added = must(201, call(token, "POST", f"{study}/sweeps", sent, indent=4))
    check_coefficient(token, study)

    kept = must(200, call(token, "GET", f"{study}/sweeps/{added['id']}", copy=1))
    assert kept["points"] == sent["points"]
    assert (kept["peaks"]["forward"]["index"], kept["peaks"]["reverse"]["index"]) == (27_999, 77_999)
    must(400, call(token, "POST", f"{study}/sweeps", sweep(1.0, MAX_POINTS + 1)))

    for kind, curve in [("sweeps", sent), ("blanks", blank(1.0, MAX_POINTS))]:
        curve["points"][-1][0] = 0.1
        refusal = must(422, call(token, "POST", f"{study}/{kind}", curve))
        assert refusal["error"].endswith("indexes 49999 and 99998"), refusal


def check_largest_study(token):
    study = add_study(token)

    def upload(i):
        return call(token, "POST", f"{study}/sweeps", sweep(0.01 * (i + 1), 100), copy=i % 2)[0]

    with ThreadPoolExecutor(8) as pool:
        statuses = sorted(pool.map(upload, range(MAX_SWEEPS + 5)))
    assert statuses == [201] * MAX_SWEEPS + [409] * 5, set(statuses)
    check_coefficient(token, study)

    # The slowest sweep is swapped for one whose currents are 11% too large.
    slowest = must(200, call(token, "GET", f"{study}/sweeps?limit=1"))["items"][0]
    must(204, call(token, "DELETE", f"{study}/sweeps/{slowest['id']}"))
    must(201, call(token, "POST", f"{study}/sweeps", {**sweep(0.01 * 1.11**2, 100), "scan_rate_v_per_s": 0.01}))
    assert result_of(token, study)["failed_tests"] == ["proportionality"]
    must(204, call(token, "DELETE", study))


def check_largest_blanks(token):
    study = add_study(token)
    for rate in [0.05, 0.2, 1.0]:
        sent, sent_blank = charged_sweep(rate, MAX_POINTS), blank(rate, MAX_POINTS)
        added = must(201, call(token, "POST", f"{study}/sweeps", sent))
        added_blank = must(201, call(token, "POST", f"{study}/blanks", sent_blank, copy=1, indent=4))
    check_coefficient(token, study)

    assert must(200, call(token, "GET", f"{study}/blanks/{added_blank['id']}"))["points"] == sent_blank["points"]
    kept = must(200, call(token, "GET", f"{study}/sweeps/{added['id']}"))
    assert kept["points"] == sent["points"] and len(kept["corrected_points"]) == MAX_POINTS
    for corrected, wave in zip(kept["corrected_points"], sweep(1.0, MAX_POINTS)["points"]):
        assert corrected[0] == wave[0] and abs(corrected[1] - wave[1]) < 1e-15, (corrected, wave)
    must(400, call(token, "POST", f"{study}/blanks", blank(2.0, MAX_POINTS + 1)))

    check_correction(token, study)
    after = must(200, call(token, "GET", f"{study}/sweeps/{added['id']}"))
    assert after == {**kept, "area_cm2": 0.14, "concentration_mmol_per_l": 2}
    assert must(200, call(token, "GET", f"{study}/blanks/{added_blank['id']}"))["points"] == sent_blank["points"]


def check_most_blanks(token):
    """One of the blanks serves nearly all of the sweeps."""
    study = add_study(token)
    sweep_rates = [0.25, 0.5] + [1.0] * (MAX_SWEEPS - 2)

    def upload(kind, body, i):
        return call(token, "POST", f"{study}/{kind}", body, copy=i % 2)

    with ThreadPoolExecutor(8) as pool:
        list(pool.map(lambda i: must(201, upload("sweeps", charged_sweep(sweep_rates[i], 100), i)), range(MAX_SWEEPS)))
        replies = list(pool.map(lambda i: upload("blanks", blank(0.25 * (i + 1), 100), i), range(MAX_BLANKS + 5)))
    assert [body["code"] for status, body in replies if status != 201] == ["study_full"] * 5
    check_coefficient(token, study)
    assert must(200, call(token, "GET", study))["blank_count"] == MAX_BLANKS

    must(204, call(token, "DELETE", f"{study}/blanks/{replies[3][1]['id']}"))
    must(201, upload("blanks", blank(1.0, 100), 1))
    check_coefficient(token, study)
    check_correction(token, study)
    must(204, call(token, "DELETE", study))


servers = []
try:
    for port in PORTS:
        settings = {**os.environ, "PORT": str(port), "ADMIN_TOKEN": ADMIN}
        servers.append(subprocess.Popen([os.environ["PROGRAM"]], env=settings))
        wait_for("the server", lambda: is_up(port))

    group = must(201, call(ADMIN, "POST", "/groups", {"name": "Volta"}))["id"]
    ann = must(201, call(ADMIN, "POST", f"/groups/{group}/members", {"name": "ann", "role": "lead"}))
    check_largest_sweeps(ann["token"])
    check_largest_study(ann["token"])
    check_largest_blanks(ann["token"])
    check_most_blanks(ann["token"])
finally:
    for server in servers:
        server.terminate()
        server.wait()
