#!/usr/bin/env python3
"""Limits how long an alarm waits when many go on duty at once, and others wait for breaks."""
import asyncio

from harness import connect, run, timed

MINE = (
    "".join(f"c{n} q{n}\n" for n in range(249))
    + "".join(f"d{n} r{n}\n" for n in range(250))
    + "gas gas 2s\n"
)


def skills(first, count):
    return " ".join(f"r{n}" for n in range(first, first + count))


ALL = skills(0, 250)
ALONE = [f"1 r{n}" for n in range(250)]

# Why the breaks have to wait: the duties of those who ask, of the newcomers, and how many are
# relieved. Each search for a relief also follows a chain through 250 other officers.
SHIFTS = {
    "newcomers with no channel": (ALONE, ["1 first-aid"] * 1400, 0),
    "newcomers for another channel": (ALONE, ["1 gas"] * 1400, 0),
    "the only ones qualified, with room": ([f"3 r{n}" for n in range(250)], ["9 q0"] * 1400, 0),
    "newcomers for half of each one's channels": (
        [f"2 r{n} r{n + 125}" for n in range(125)], [f"2 {skills(0, 125)}"] * 1400, 0,
    ),
    "reliefs among other newcomers": (ALONE, ([f"1 {ALL}"] + ["1 gas"] * 4) * 250, 250),
    "two newcomers for each relief": ([f"2 {ALL}"] * 125, [f"1 {ALL}", "1 gas"] * 250, 125),
}


async def shift_change(breaks, duties, relieved):
    await connect("ann", "duty 1 gas")
    await connect("o0", "duty 1 q0")
    for n in range(1, 250):
        await connect(f"o{n}", f"duty 1 q{n - 1} q{n}")
    waiting = [await connect(f"w{n}", f"duty {duty}") for n, duty in enumerate(breaks)]
    for one in waiting:
        await one.ask("break")
    newcomers = [await connect(f"new{n}") for n in range(len(duties))]
    sensor = await connect("sensor")

    for one, duty in zip(newcomers, duties):
        one.transport.write(f"duty {duty}\n".encode())
    with timed("  the alarm"):
        lines = await asyncio.wait_for(sensor.ask("post gas leak"), 6)
    assert lines[-1] == "ok post gas 1 ann"

    for one in newcomers:
        await one.read_through("ok duty")
    for n, one in enumerate(waiting):
        await one.ask("ping")
        assert (b"relieved" in one.received) == (n < relieved)


for name, shift in SHIFTS.items():
    print(name, flush=True)
    run(shift_change(*shift), "10m", MINE)
