#!/usr/bin/env python3
"""Tries the built broker with timing that depends on the real kernel and clock."""
import asyncio
import signal

from harness import CHANNELS, broker, connect, timed


async def board(client):
    return (await client.ask("status"))[-CHANNELS - 1 : -1]


async def paused(process):
    """An officer who keeps pinging outlasts a pause of the broker, and a silent one doesn't."""
    ann = await connect("ann", "duty 1 q0")
    await connect("bob", "duty 1 q1")
    for tick in range(16):
        if tick in (1, 7):
            process.send_signal(signal.SIGSTOP if tick == 1 else signal.SIGCONT)
        ann.transport.write(b"ping\n")
        await asyncio.sleep(0.5)
    assert (await board(ann))[:2] == ["covered c0 1 ann", "uncovered c1 1"]


for scene in [paused]:
    with broker("2s") as process, timed(scene.__name__):
        asyncio.run(asyncio.wait_for(scene(process), 120))
