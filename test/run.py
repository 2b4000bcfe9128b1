#!/usr/bin/env python3
"""Runs the built server on real sockets, with a long log and with the largest plant.

An argument sets how many days of log the example plant gets. It prints its timings.
"""
import contextlib
import datetime
import json
import os
import pathlib
import socket
import subprocess
import sys
import time

PORT = int(os.environ["PORT"])
TOKEN = "0123456789abcdef"
DAY = 86_400
START = datetime.datetime(2024, 1, 1, tzinfo=datetime.timezone.utc)
EXAMPLE = pathlib.Path(__file__).resolve().parent.parent / "example" / "plant.json"


def stamp(second):
    return (START + datetime.timedelta(seconds=second)).strftime("%Y-%m-%dT%H:%M:%SZ")


def launch(name, units, **settings):
    pathlib.Path("plant.json").write_text(json.dumps({"start": stamp(0), "units": units}))
    options = ["--listen", f"127.0.0.1:{PORT}", "--plant", "plant.json", "--data", name]
    environment = {**os.environ, "TOKENS": f"test:{TOKEN}", **settings}
    return subprocess.Popen([os.environ["PROGRAM"], *options], env=environment, stdout=subprocess.PIPE)


@contextlib.contextmanager
def serving(name, units, **settings):
    server = launch(name, units, **settings)
    try:
        assert server.stdout.readline().startswith(b"listening")
        yield
        server.terminate()
        assert server.wait(10) == 0
    finally:
        server.kill()


def connect():
    client = socket.socket(socket.AF_INET, socket.SOCK_DGRAM)
    client.connect(("127.0.0.1", PORT))
    client.settimeout(120)
    return client


def log(requests):
    """Sends entries 100 at a time, which is few enough that none is dropped on this machine."""
    with connect() as client:
        for first in range(0, len(requests), 100):
            batch = requests[first : first + 100]
            for request in batch:
                client.send(f"{TOKEN} t {request}".encode())
            for _ in batch:
                reply = client.recv(2000)
                assert reply == b"t OK\n", reply


def ask(request):
    began = time.monotonic()
    with connect() as client:
        client.send(f"{TOKEN} t {request}".encode())
        reply = client.recv(2000)
    print(f"{time.monotonic() - began:.3f} s: {request}")
    return reply


def balance(place, first, last):
    """Returns each word's kilograms."""
    status, *lines = ask(f"BALANCE {place} {stamp(first)} {stamp(last)}").decode().splitlines()
    assert status == "t OK", status
    return {word: int(tons.replace(".", "")) for word, tons in map(str.split, lines)}


def trace(request):
    """Returns the grade's line, and each share's label with its hundredths of a percent."""
    reply = ask(request)
    status, grade, *lines = reply.decode().splitlines() + [""]
    assert status == "t OK" and len(reply) <= 1400, reply
    pairs = [line.split("% ") for line in lines if line]
    shares = {label: int(percent.replace(".", "")) for percent, label in pairs}
    assert sum(shares.values()) == 100_00, reply
    return grade, shares


def long_log(days):
    """A truck comes every half hour, from each of two pits in turn. Gauges report each minute."""
    units = json.loads(EXAMPLE.read_text())["units"]
    end = days * DAY
    with serving("long", units):
        for day in range(0, end, DAY):
            requests = []
            for second in range(day, day + DAY, 60):
                at = stamp(second)
                requests += [f"SPEED cv1 {at} 2", f"FLOW rom cv1 {at} 200", f"FLOW cyclone mill {at} 500"]
                if second % 1800 == 0:
                    assay = "1 north" if second % 3600 == 0 else "3 south"
                    requests.append(f"LOAD T{second // 1800} rom {at} 100 {assay}")
            log(requests)

        before = trace(f"ORIGINS tails {stamp(end)}")
        grade, shares = before
        assert abs(float(grade.split()[1]) - 2) < 0.02 and grade.endswith("100.00%"), grade
        assert shares.keys() == {"origin north 1.000", "origin south 3.000"}, shares
        assert len(trace(f"TRACE tails {stamp(end)}")[1]) == 17

        # The opening stock keeps the belt one truck behind.
        _, shares = trace(f"TRACE cv1 {stamp(end - 600)}")
        assert shares == {f"load T{end // 1800 - 2} north 1.000": 100_00}, shares

    with serving("long", units):
        assert trace(f"ORIGINS tails {stamp(end)}") == before


def drifting_scale():
    """A bin keeps up with 100 t an hour, but its scale reads 2% low. It's surveyed daily for 20 days."""
    units = [{"kind": "bin", "name": "rom", "metered_to": ["out"]}, {"kind": "exit", "name": "out"}]
    end = 20 * DAY
    with serving("drifting", units):
        log([f"LOAD T{hour} rom {stamp(hour * 3600)} 100 1 pit" for hour in range(20 * 24 + 1)])
        log([f"FLOW rom out {stamp(3600)} 98"])
        question = f"TRACE rom {stamp(end + 1800)}"
        assert trace(question)[1] == {"load T469 pit 1.000": 100_00}

        log([f"STOCK rom {stamp(day)} 100 5" for day in range(DAY, end + 1, DAY)])
        assert trace(question)[1] == {"load T479 pit 1.000": 100_00}
        figures = balance("rom", DAY, end)
        assert figures["shortfall"] == figures["in"] * 2 // 100 == 912_000, figures


def largest_measurements():
    """For a day, a bin is measured as full and as empty in turn, each second."""
    units = [{"kind": "bin", "name": "rom", "metered_to": ["mill"]}, {"kind": "tank", "name": "mill"}]
    with serving("measured", units):
        log([f"FLOW rom mill {stamp(0)} 36000"])
        log([f"STOCK rom {stamp(second)} {second % 2 * 100_000_000} 0" for second in range(DAY + 1)])
        assert trace(f"TRACE mill {stamp(DAY)}")[1] == {"unknown surplus": 50_00, "unknown unlogged": 50_00}

        added, metered = DAY // 2 * 100_000_000_000, DAY // 2 * 10_000
        assert list(balance("rom", 0, DAY).values()) == [0, 0, added, metered, 2 * metered, added - metered, 0]


def many_assays(count=50_000):
    """Every load is in the one sample. Half get the highest grade, and then half of those lose it."""
    with serving("assayed", [{"kind": "tank", "name": "mix"}]):
        log([f"LOAD {i:024} mix {stamp(i)} 1 {'?' if i % 4 else 0} pit" for i in range(count)])
        question = f"ORIGINS mix {stamp(count)}"
        figures = balance("mix", 0, count)
        assert trace(question) == ("grade 0.000 g/t for 25.00%", {"origin pit 0.000": 100_00})

        log([f"ASSAY {i:024} 1000000" for i in range(count) if i % 4 < 2])
        assert trace(question) == ("grade 1000000.000 g/t for 50.00%", {"origin pit 1000000.000": 100_00})
        log([f"ASSAY {i:024} ? 4294967295" for i in range(0, count, 4)])

    with serving("assayed", [{"kind": "tank", "name": "mix"}]):
        grade, shares = trace(f"TRACE mix {stamp(count)}")
        assert abs(float(grade.split()[1]) - 500_000) < 1 and grade.endswith("50.00%"), grade
        assert shares == {f"small {count}": 100_00}, shares
        assert balance("mix", 0, count) == figures


def ring():
    """100 tanks and 200 meters, in a ring that no ore ever leaves."""
    return [
        {"kind": "tank", "name": f"t{i}", "opening_tons": 100_000_000, "metered_to": [f"t{(i + k) % 100}" for k in (1, 2)]}
        for i in range(100)
    ]


def largest_plant():
    """Every meter runs at the highest rate."""
    units = ring()
    with serving("largest", units):
        log([f"FLOW {unit['name']} {to} {stamp(0)} 100000" for unit in units for to in unit["metered_to"]])
        log([f"LOAD L{i} t{i % 100} {stamp(i)} 10000 1000000 pit" for i in range(10_000)])
        _, shares = trace(f"ORIGINS t0 {stamp(DAY)}")
        assert shares == {"origin pit 1000000.000": 99, "unknown opening-stock": 99_01}, shares
        assert balance("t0", 0, DAY)["closing"] == 101_000_000_000

        # This search takes minutes. Meanwhile loggers are answered, a flood of samples is turned
        # away, and the server still stops when it's told to.
        with connect() as station:
            station.send(f"{TOKEN} t TRACE t0 {stamp(900 * DAY)}".encode())
            for second in range(4):
                for tag in range(100):
                    station.send(f"{TOKEN} t{tag} TRACE t0 {stamp(second)}".encode())
                log([f"LOAD M{second} t0 {stamp(second)} 1 1 pit"])
            assert station.recv(2000).startswith(b"t56 ERR busy")


def repeats():
    """A station repeats itself during a first trace, which takes some seconds, and a load is assayed."""
    with serving("repeats", ring()), connect() as first, connect() as other:
        log([f"LOAD A t0 {stamp(0)} 1 2 pit", f"STOCK t0 {stamp(0)} 0 0"])
        request = f"{TOKEN} t TRACE t0 {stamp(100 * DAY)}".encode()
        for _ in range(300):
            first.send(request)
            time.sleep(0.005)
        log(["ASSAY A 3"])
        first.send(request)
        other.send(f"{TOKEN} t TRACE t0 {stamp(1)}".encode())

        # The first request may have been answered from before the assay, but the last may not.
        before, after = (f"t OK\ngrade {g}.000 g/t for 100.00%\n100.00% load A pit {g}.000\n" for g in (2, 3))
        reply = other.recv(2000).decode()
        assert reply == after, reply
        while (reply := first.recv(2000).decode()) != after:
            assert reply == before, reply


def short_of_memory():
    """A film of six hours of the ring takes over 48 MB. A few minutes of it takes little.

    The ring stands still, so only the time since the last checkpoint is filmed.
    """
    with serving("short", ring(), STET_MEMORY="48M"), connect() as stations:
        stations.settimeout(20)
        samples = {"before": 600, "large": DAY - 1, "again": DAY - 1, "after": 1}
        for tag, second in samples.items():
            stations.send(f"{TOKEN} {tag} TRACE t0 {stamp(second)}".encode())

        replies = dict(stations.recv(2000).decode().split(" ", 1) for _ in samples)
        answer = "OK\ngrade ? g/t for 0.00%\n100.00% unknown opening-stock\n"
        refusal = "ERR down the server couldn't do that, so send it again later\n"
        assert replies == {"before": answer, "large": refusal, "again": refusal, "after": answer}, replies


def bad_plant():
    assert launch("bad", [{"kind": "belt", "name": "cv", "meters": 5, "to": "nowhere"}]).wait(10) == 2
    assert launch("bad", [{"kind": "bin", "name": "rom", "opening_tonnes": 5}]).wait(10) == 2


if __name__ == "__main__":
    long_log(int(sys.argv[1]) if len(sys.argv) > 1 else 14)
    drifting_scale()
    largest_measurements()
    many_assays()
    largest_plant()
    repeats()
    short_of_memory()
    bad_plant()
