#!/usr/bin/env python3
"""Runs the built server with a year of a 100-unit plant, and checks which questions are quick.

This takes over a minute, so the gate leaves it out. After `stet build`, run it from an empty folder:

    PROGRAM=…/tmp/main PORT=7070 …/slow/year.py
"""
import pathlib
import sys
import time

sys.path.insert(0, str(pathlib.Path(__file__).resolve().parent.parent / "test"))
from run import DAY, TOKEN, ask, connect, log, serving, stamp

END = stamp(364 * DAY)
TANKS = [f"t{i}" for i in range(1, 98)]
UNITS = [
    {"kind": "bin", "name": "pile", "metered_to": ["t1"]},
    {"kind": "bin", "name": "rom", "metered_to": ["t1"]},
    *(
        {"kind": "tank", "name": name, "opening_tons": 20, "overflow": {"above_tons": 20, "to": to}}
        for name, to in zip(TANKS, TANKS[1:] + ["out"])
    ),
    {"kind": "exit", "name": "out"},
]


def shares(request):
    return ask(request).decode().splitlines()[2:]


def quickly(request):
    began = time.monotonic()
    reply = ask(request)
    assert time.monotonic() - began < 5, f"{request} was slow"
    return reply.decode().splitlines()[1:]


def trace_pile(ticket):
    ask(f"TRACE rom {END}")  # This one makes the checkpoints, and may be slow.
    assert quickly(f"TRACE pile {END}")[1:] == [f"100.00% load {ticket} low 0.500"]
    origins = ["grade 1.864 g/t for 100.00%", "90.91% origin pit 2.000", "9.09% origin low 0.500"]
    assert quickly(f"ORIGINS out {END}") == origins


def old_pile():
    log([f"LOAD T{i} rom {stamp(i * 1800)} 100 2 pit" for i in range(17_520)])
    log([f"LOAD P pile {stamp(0)} 10000 0.5 low", f"FLOW rom t1 {stamp(0)} 200", f"FLOW pile t1 {stamp(363 * DAY)} 20"])
    trace_pile("P")


def pile_in_use():
    log([f"LOAD Q{day} pile {stamp(day * DAY + DAY // 2)} 100 0.5 low" for day in range(365)])
    log([f"STOCK pile {stamp(151 * DAY)} 15050 0"])
    trace_pile("Q5")


def old_tickets():
    for correction in (f"T48 rom {stamp(DAY)} 100 2 east 1", f"T49 rom {stamp(DAY + 1800)} 100 2.5 pit 1"):
        log([f"LOAD {correction}"])
        assert quickly(f"TRACE rom {END}")[1:] == ["100.00% load T17471 pit 2.000"]
    assert shares(f"TRACE rom {stamp(DAY + 900)}") == ["100.00% load T48 east 2.000"]
    assert shares(f"TRACE rom {stamp(DAY + 2700)}") == ["100.00% load T49 pit 2.500"]


def moved_ore():
    """The second correction moves no ore, and mustn't hide that the first did."""
    log([f"LOAD T48 rom {stamp(DAY)} 250 2 east 2"])
    log([f"LOAD T48 rom {stamp(DAY)} 250 3 west 3"])
    assert shares(f"TRACE rom {END}") == ["100.00% load T17470 pit 2.000"]
    assert shares(f"TRACE rom {stamp(DAY + 2700)}") == ["100.00% load T48 west 3.000"]


def repeats_after_restart():
    with connect() as station:
        for _ in range(300):
            station.send(f"{TOKEN} t TRACE rom {END}".encode())
            time.sleep(0.005)
        assert shares(f"TRACE rom {stamp(DAY + 2700)}") == ["100.00% load T48 west 3.000"]
        assert station.recv(2000).endswith(b"\n100.00% load T17470 pit 2.000\n")


with serving("year", UNITS):
    old_pile()
    pile_in_use()
    old_tickets()
    moved_ore()

with serving("year", UNITS):
    repeats_after_restart()
