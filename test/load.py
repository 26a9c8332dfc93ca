#!/usr/bin/env python3
# Runs the built server on real sockets, with the largest requests and with more than it can do.
import json
import os
import random
import socket
import subprocess
import time

ADDRESS = ("127.0.0.1", int(os.environ["PORT"]))
MAX_DATAGRAM = 65507  # the most that a datagram holds in IPv4
LONGEST_NAME = '"' * 48  # Each quote doubles in JSON.
SCALE, OFFSET = 0.37, 3  # the calibration of the detector that `spectrum` simulates


def client():
    sock = socket.socket(type=socket.SOCK_DGRAM)
    sock.connect(ADDRESS)
    sock.settimeout(30)
    return sock


def receive(sock):
    return json.loads(sock.recv(65536))


def ask(request, padded_to=0):
    with client() as sock:
        sock.send(json.dumps(request).encode().ljust(padded_to))
        return receive(sock)


def position_of(energy):
    return (energy - OFFSET) / SCALE


def energy_at(position):
    return position * SCALE + OFFSET


def spectrum(lines, seen, strays, tolerance=0.5, name="x"):
    energies = [random.uniform(30, 3000) for _ in range(lines)]
    measured = [energy + random.gauss(0, 0.1) for energy in random.sample(energies, seen)]
    measured += [random.uniform(30, 3000) for _ in range(strays)]
    return {
        "peaks": [{"position": position_of(e), "height": random.uniform(1, 1e4)} for e in measured],
        "lines": [{"name": name, "energy": e, "intensity": random.uniform(10, 100)} for e in energies],
        "tolerance": tolerance,
    }


# Gives the request its detector's true calibration as the previous one.
def steady(request):
    return {**request, "previous": {"scale": SCALE, "offset": OFFSET}}


# Moves the lines of a steady request so that the response bows by this much across 3,000, and
# curves the previous calibration to match.
def bend(request, bow):
    by_energy = bow / 1500**2
    for line in request["lines"]:
        line["energy"] += by_energy * (line["energy"] - OFFSET) ** 2
    request["previous"]["curvature"] = by_energy * SCALE**2


def largest_request():
    request = steady(spectrum(199, 100, 0, name=LONGEST_NAME))

    # A second line under one peak adds a whole rival to the reply.
    request["lines"].append({"name": "twin", "energy": energy_at(request["peaks"][0]["position"])})
    return request


def ask_for_largest_reply(request):
    reply = ask(request, padded_to=MAX_DATAGRAM)
    assert reply["status"] == "ambiguous" and reply["doubts"] == ["rival"], reply["summary"]
    assert reply["drift"] == "steady", reply["summary"]
    assert len(reply["matches"]) == len(reply["missing"]) == len(reply["rival"]["matches"]) == 100
    return reply


def largest_request_is_solved():
    reply = ask_for_largest_reply(largest_request())
    assert abs(reply["calibration"]["scale"] - SCALE) < 1e-4


def largest_curved_request_is_solved():
    request = {**largest_request(), "max_bow": 5}
    bend(request, 4)
    reply = ask_for_largest_reply(request)
    positions = [peak["position"] for peak in request["peaks"]]
    bow = request["previous"]["curvature"] * ((max(positions) - min(positions)) / 2) ** 2
    assert abs(reply["bow"] - bow) < 0.1, (reply["bow"], bow)
    assert "curvature" in reply["rival"]["calibration"]


# Above the matches, an unexplained peak is further from a missing line than the limit of 0.5, but
# within 3% of its energy. That turns `steady` into `unknown`.
def top_may_have_moved(reply):
    top = reply["matches"][-1]
    return any(
        0.5 < abs(energy_at(peak["position"]) - line["energy"]) <= 0.03 * line["energy"]
        for peak in reply["unexplained"] if peak["position"] > top["position"]
        for line in reply["missing"] if line["energy"] > top["energy"]
    )


def faint_peaks_do_not_slow_the_search():
    # If they were searched, 40 strays or more would use up the steps.
    for tall, curve in [(8, {}), (30, {}), (30, {"max_bow": 5}), (60, {"max_bow": 5})]:
        request = {**steady(spectrum(200, tall, 0, name=LONGEST_NAME)), **curve, "min_height": 1}
        lowest = min(peak["position"] for peak in request["peaks"])

        # They reach twice as far as the lines do.
        faint = [
            {"position": random.uniform(lowest, 16000), "height": random.random()}
            for _ in range(100 - tall)
        ]
        alone = ask(request)
        reply = ask({**request, "peaks": faint + request["peaks"]}, padded_to=MAX_DATAGRAM)
        assert len(reply["matches"]) == tall and "search_unfinished" not in reply["doubts"], reply
        assert len(reply["unexplained"]) == 100 - tall
        if alone["drift"] == "steady" and top_may_have_moved(reply):
            alone["drift"] = "unknown"
        assert {**alone, **{key: reply[key] for key in ["unexplained", "summary"]}} == reply


def hopeless_curved_request_gives_up():
    for tolerance, max_bow in [(0.5, 5), (0.000001, 1e9), (1e4, 1e9)]:
        reply = ask({**spectrum(200, 0, 100, tolerance), "max_bow": max_bow})
        assert reply["status"] == "unconfirmed" and "search_unfinished" in reply["doubts"], reply


def too_many_readings_only_cost_the_verdict():
    # Each of 25 peaks has a second line, so there are 2^25 readings to judge.
    energies = [30 * i + random.uniform(0, 20) for i in range(100)]
    request = {
        "peaks": [{"position": e, "height": 1} for e in energies],
        "lines": [{"name": "x", "energy": e} for e in energies + [e + 0.1 for e in energies[::4]]],
        "tolerance": 0.5,
    }
    plain = ask(request)
    reply = ask({**request, "previous": {"scale": 1, "offset": 0}})
    assert reply["doubts"] == ["rival"] and reply["drift"] == "unknown", reply["summary"]
    assert {**plain, **{key: reply[key] for key in ["drift", "shift", "summary"]}} == reply


def hopeless_request_gives_up():
    for tolerance in [0.01, 1e4]:
        reply = ask(spectrum(200, 0, 100, tolerance))
        assert reply["status"] == "unconfirmed" and "search_unfinished" in reply["doubts"], reply


def flood_does_not_hold_up_a_small_request():
    heavy, small = spectrum(200, 0, 100), spectrum(10, 8, 1)
    expected = ask(small)
    flooders = [client() for _ in range(100)]
    for sock in flooders:
        sock.send(json.dumps(heavy).encode())
        # Waiting for each answer also keeps the flood from overflowing the socket's buffer.
        started = time.monotonic()
        assert ask(small) == expected
        assert time.monotonic() - started < 3

    # However many are waiting, each is answered within the 10 seconds that a long search is given.
    started = time.monotonic()
    statuses = {receive(sock)["status"] for sock in flooders}
    assert time.monotonic() - started < 15
    assert statuses <= {"busy", "unconfirmed"}, statuses


def largest_request_can_still_fit():
    request = steady(spectrum(200, 100, 0))
    positions = [position_of(line["energy"]) for line in request["lines"][:100]]
    request["peaks"] = [{"position": position, "height": 1} for position in positions]

    # A straight line fits these within the tolerance, but not within the limit.
    bend(request, 0.2)
    request["previous"]["max_shift"] = 0.01
    reply = ask(request)
    assert len(reply["matches"]) == 100 and reply["drift"] == "unknown", reply["summary"]
    assert "still fits" in reply["summary"], reply["summary"]
    request["previous"]["offset"] += 1
    assert ask(request)["drift"] == "drifted"


random.seed(1)
command = [os.environ["PROGRAM"], "--listen", "%s:%d" % ADDRESS]
with subprocess.Popen(command, stdout=subprocess.PIPE, text=True) as server:
    try:
        assert server.stdout.readline() == "listening on %s:%d\n" % ADDRESS
        largest_request_is_solved()
        hopeless_request_gives_up()
        flood_does_not_hold_up_a_small_request()
        too_many_readings_only_cost_the_verdict()
        largest_curved_request_is_solved()
        hopeless_curved_request_gives_up()
        faint_peaks_do_not_slow_the_search()
        largest_request_can_still_fit()
    finally:
        server.terminate()

assert server.returncode == 0
