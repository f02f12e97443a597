#!/usr/bin/env python3
"""Limits how long an alarm waits when many go on duty at once, and others wait for breaks."""
import asyncio
import resource

from harness import broker, connect, timed

CLIENTS = 2000
MINE = (
    "".join(f"c{n} q{n}\n" for n in range(249))
    + "".join(f"d{n} r{n}\n" for n in range(250))
    + "gas gas 2s\n"
)


async def arrive(newcomers, duties):
    """Has them all go on duty at once, just before an alarm."""
    sensor = await connect("sensor")
    for one, duty in zip(newcomers, duties):
        one.transport.write(f"duty {duty}\n".encode())
    with timed(f"an alarm behind {len(duties)} newcomers"):
        lines = await asyncio.wait_for(sensor.ask("post gas leak"), 6)
    assert lines[-1] == "ok post gas 1 ann"
    sensor.transport.close()


async def long_chain(duty):
    """The search for each of 250 breaks follows a chain through 250 officers, in vain."""
    await connect("ann", "duty 1 gas")
    await connect("o0", "duty 1 q0")
    for n in range(1, 250):
        await connect(f"o{n}", f"duty 1 q{n - 1} q{n}")
    waiting = [await connect(f"w{n}", f"duty 1 r{n}", "break") for n in range(250)]
    newcomers = [await connect(f"new{n}") for n in range(1400)]
    await arrive(newcomers, [duty] * 1400)
    for one in waiting:
        assert "relieved" not in await one.ask("ping")


_, most_files = resource.getrlimit(resource.RLIMIT_NOFILE)
resource.setrlimit(resource.RLIMIT_NOFILE, (min(most_files, 4 * CLIENTS), most_files))
for duty in ["1 first-aid", "1 gas"]:
    with broker("10m", MINE):
        asyncio.run(asyncio.wait_for(long_chain(duty), 120))
