#!/usr/bin/env python3
"""Limits how long newcomers keep the broker from alarms, while officers wait for breaks."""
import asyncio
import itertools
import statistics

from harness import CHANNELS, CLIENTS, about_broker, connect, run, timed

MOST_SECONDS = 0.01
TIGHT = 400  # The officers on these first channels want a break. The others have plenty of cover.


def qualifications(channels):
    return " ".join(f"q{n}" for n in channels)


EVERYTHING = qualifications(range(CHANNELS))
ALL_TIGHT = qualifications(range(TIGHT))

# The duties of those who want a break, and of anyone who could take a part of their work.
WAITING = {
    "all at their limits": ([f"1 {ALL_TIGHT}"] * TIGHT, []),
    "each needing more room than is left": ([f"2 {ALL_TIGHT}"] * (TIGHT // 2), [f"1 {ALL_TIGHT}"]),
    "each the only one qualified": ([f"3 q{n}" for n in range(TIGHT)], []),
}

# The duty of each other officer.
OTHERS = {
    "alike": lambda n: f"1 {qualifications(range(TIGHT, CHANNELS))}",
    "varied": lambda n: f"2 q{TIGHT + n % (CHANNELS - TIGHT)}",
}


def processor_seconds():
    return int(about_broker("schedstat").split()[0]) / 1e9


async def cost_of_a_newcomer(waiting, helpers, other):
    officers = [await connect(f"o{n}", f"duty {duty}") for n, duty in enumerate(waiting)]
    for n, duty in enumerate([other(n) for n in range(CLIENTS - TIGHT - 10)] + helpers):
        await connect(f"other{n}", f"duty {duty}")
    for one in officers:
        assert "relieved" not in await one.ask("break")

    costs = []
    for n in range(5):
        newcomer = await connect(f"new{n}")
        before = processor_seconds()
        await newcomer.ask(f"duty {other(n)}")
        costs.append(processor_seconds() - before)
    return statistics.median(costs)


async def shift_change():
    """An alarm gets through while a whole shift is relieved, among officers who can't help."""
    for n in range(CLIENTS - 2 * CHANNELS - 1):
        await connect(f"idle{n}", "duty 1 first-aid")
    leavers = [await connect(f"o{n}", f"duty 1 {EVERYTHING}") for n in range(CHANNELS)]
    for one in leavers:
        await one.ask("break")
    newcomers = [await connect(f"new{n}") for n in range(CHANNELS)]
    sensor = await connect("sensor")
    with timed("an alarm behind 500 newcomers"):
        for one in newcomers:
            one.transport.write(f"duty 1 {EVERYTHING}\n".encode())
        await asyncio.wait_for(sensor.ask("post c0 alarm"), 30)
    for one in leavers:
        await one.read_through("relieved")


costs = []
for waiting, others in itertools.product(WAITING, OTHERS):
    scene = cost_of_a_newcomer(*WAITING[waiting], OTHERS[others])
    costs.append(run(scene, "10m", most_seconds=240))
    print(f"{waiting}, among others who are {others}: {costs[-1]:.3f} s", flush=True)
assert max(costs) < MOST_SECONDS

run(shift_change(), "10m", most_seconds=240)
