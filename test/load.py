#!/usr/bin/env python3
# Runs the built server on real sockets, with the largest requests and with more than it can do.
import json
import os
import random
import socket
import subprocess
import time

ADDRESS = ("127.0.0.1", int(os.environ["PORT"]))


def client():
    sock = socket.socket(type=socket.SOCK_DGRAM)
    sock.connect(ADDRESS)
    sock.settimeout(30)
    return sock


def receive(sock):
    return json.loads(sock.recv(65536))


def ask(request, padded_to=0):
    with client() as sock:
        sock.send(json.dumps(request).encode().ljust(padded_to))
        return receive(sock)


def spectrum(lines, seen, strays, tolerance=0.5, name="x"):
    energies = [random.uniform(30, 3000) for _ in range(lines)]
    measured = [energy + random.gauss(0, 0.1) for energy in random.sample(energies, seen)]
    measured += [random.uniform(30, 3000) for _ in range(strays)]
    return {
        "peaks": [{"position": (e - 3) / 0.37, "height": random.uniform(1, 1e4)} for e in measured],
        "lines": [{"name": name, "energy": e, "intensity": random.uniform(10, 100)} for e in energies],
        "tolerance": tolerance,
    }


def largest_request_is_solved():
    # Each quote doubles in JSON, so these are the longest names that there can be.
    request = spectrum(199, 100, 0, name='"' * 48)

    # A second line under one peak adds a whole rival to the reply.
    request["lines"].append({"name": "twin", "energy": request["peaks"][0]["position"] * 0.37 + 3})
    request["previous"] = {"scale": 0.37, "offset": 3}
    reply = ask(request, padded_to=65507)  # the most that a datagram holds in IPv4
    assert reply["status"] == "ambiguous" and reply["doubts"] == ["rival"], reply["summary"]
    assert reply["drift"] == "steady", reply["summary"]
    assert abs(reply["calibration"]["scale"] - 0.37) < 1e-4
    assert len(reply["matches"]) == len(reply["missing"]) == len(reply["rival"]["matches"]) == 100


def largest_curved_request_is_solved():
    request = spectrum(199, 100, 0, name='"' * 48)
    request["lines"].append({"name": "twin", "energy": request["peaks"][0]["position"] * 0.37 + 3})

    # Moving the lines bows the response by 4 across 3,000.
    bend = 4 / 1500**2
    for line in request["lines"]:
        line["energy"] += bend * (line["energy"] - 3) ** 2
    request["max_bow"] = 5
    request["previous"] = {"scale": 0.37, "offset": 3, "curvature": bend * 0.37**2}
    reply = ask(request, padded_to=65507)
    assert reply["doubts"] == ["rival"] and reply["drift"] == "steady", reply["summary"]
    positions = [peak["position"] for peak in request["peaks"]]
    bow = bend * (0.37 * (max(positions) - min(positions)) / 2) ** 2
    assert abs(reply["bow"] - bow) < 0.1, (reply["bow"], bow)
    assert "curvature" in reply["rival"]["calibration"]
    assert len(reply["matches"]) == len(reply["missing"]) == len(reply["rival"]["matches"]) == 100


# Rule 11, for a previous scale of 0.37 and offset of 3, and a limit of 0.5.
def top_may_have_moved(reply):
    top = reply["matches"][-1]
    return any(
        0.5 < abs(0.37 * peak["position"] + 3 - line["energy"]) <= 0.03 * line["energy"]
        for peak in reply["unexplained"] if peak["position"] > top["position"]
        for line in reply["missing"] if line["energy"] > top["energy"]
    )


def faint_peaks_do_not_slow_the_search():
    # If they were searched, 40 strays or more would use up the steps.
    for tall, curve in [(8, {}), (30, {}), (30, {"max_bow": 5}), (60, {"max_bow": 5})]:
        request = {**spectrum(200, tall, 0, name='"' * 48), **curve, "min_height": 1}
        request["previous"] = {"scale": 0.37, "offset": 3}
        lowest = min(peak["position"] for peak in request["peaks"])

        # They reach twice as far as the lines do.
        faint = [
            {"position": random.uniform(lowest, 16000), "height": random.random()}
            for _ in range(100 - tall)
        ]
        alone = ask(request)
        reply = ask({**request, "peaks": faint + request["peaks"]}, padded_to=65507)
        assert len(reply["matches"]) == tall and "search_unfinished" not in reply["doubts"], reply
        assert len(reply["unexplained"]) == 100 - tall
        if alone["drift"] == "steady" and top_may_have_moved(reply):
            alone["drift"] = "unknown"
        assert {**alone, **{key: reply[key] for key in ["unexplained", "summary"]}} == reply


def hopeless_curved_request_gives_up():
    for tolerance, max_bow in [(0.5, 5), (0.000001, 1e9), (1e4, 1e9)]:
        reply = ask({**spectrum(200, 0, 100, tolerance), "max_bow": max_bow})
        assert reply["status"] == "unconfirmed" and "search_unfinished" in reply["doubts"], reply


def too_many_readings_only_cost_the_verdict():
    # Each of 25 peaks has a second line, so there are 2^25 readings to judge.
    energies = [30 * i + random.uniform(0, 20) for i in range(100)]
    request = {
        "peaks": [{"position": e, "height": 1} for e in energies],
        "lines": [{"name": "x", "energy": e} for e in energies + [e + 0.1 for e in energies[::4]]],
        "tolerance": 0.5,
    }
    plain = ask(request)
    reply = ask({**request, "previous": {"scale": 1, "offset": 0}})
    assert reply["doubts"] == ["rival"] and reply["drift"] == "unknown", reply["summary"]
    assert {**plain, **{key: reply[key] for key in ["drift", "shift", "summary"]}} == reply


def hopeless_request_gives_up():
    for tolerance in [0.01, 1e4]:
        reply = ask(spectrum(200, 0, 100, tolerance))
        assert reply["status"] == "unconfirmed" and "search_unfinished" in reply["doubts"], reply


def flood_does_not_hold_up_a_small_request():
    heavy, small = spectrum(200, 0, 100), spectrum(10, 8, 1)
    expected = ask(small)
    flooders = [client() for _ in range(100)]
    for sock in flooders:
        sock.send(json.dumps(heavy).encode())
        # Waiting for each answer also keeps the flood from overflowing the socket's buffer.
        started = time.monotonic()
        assert ask(small) == expected
        assert time.monotonic() - started < 3

    # However many are waiting, each is answered within the 10 seconds that a long search is given.
    started = time.monotonic()
    statuses = {receive(sock)["status"] for sock in flooders}
    assert time.monotonic() - started < 15
    assert statuses <= {"busy", "unconfirmed"}, statuses


def largest_request_can_still_fit():
    request = spectrum(200, 100, 0)

    # A straight line fits these within the tolerance, but not within the limit.
    bend = 0.2 / 1500**2
    positions = [(line["energy"] - 3) / 0.37 for line in request["lines"][:100]]
    request["peaks"] = [{"position": position, "height": 1} for position in positions]
    for line in request["lines"]:
        line["energy"] += bend * (line["energy"] - 3) ** 2
    request["previous"] = {"scale": 0.37, "offset": 3, "curvature": bend * 0.37**2, "max_shift": 0.01}
    reply = ask(request)
    assert len(reply["matches"]) == 100 and reply["drift"] == "unknown", reply["summary"]
    assert "still fits" in reply["summary"], reply["summary"]
    request["previous"]["offset"] = 4
    assert ask(request)["drift"] == "drifted"


random.seed(1)
command = [os.environ["PROGRAM"], "--listen", "%s:%d" % ADDRESS]
with subprocess.Popen(command, stdout=subprocess.PIPE, text=True) as server:
    try:
        assert server.stdout.readline() == "listening on %s:%d\n" % ADDRESS
        largest_request_is_solved()
        hopeless_request_gives_up()
        flood_does_not_hold_up_a_small_request()
        too_many_readings_only_cost_the_verdict()
        largest_curved_request_is_solved()
        hopeless_curved_request_gives_up()
        faint_peaks_do_not_slow_the_search()
        largest_request_can_still_fit()
    finally:
        server.terminate()

assert server.returncode == 0
