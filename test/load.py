#!/usr/bin/env python3
"""Runs the built broker at its largest sizes, on real sockets."""
import asyncio

from harness import CHANNELS, CLIENTS, EVERYTHING, LONG, connect, run, timed


async def longest_chain():
    """Each officer can take the channel before theirs, and only the last has room."""
    first = await connect("o0", "duty 1 q0")
    for n in range(1, CHANNELS + 1):
        last = await connect(f"o{n}", f"duty 1 q{n - 1} q{n}")
    with timed("a chain through every channel"):
        first.transport.abort()
        news = await last.read_through(f"handover c{CHANNELS - 1} ")
    assert news == [f"handover c{n} 1 o{n} o{n + 1}" for n in range(CHANNELS)]


async def everyone_leaves():
    """One officer's channels are shared among a full house, who then all drop at once."""
    desk = await connect("desk", "listen c0")
    chief = await connect("chief", f"duty {CHANNELS} {EVERYTHING}")
    with timed("a full house goes on duty"):
        officers = [
            await connect(f"o{n}", f"duty 1 {EVERYTHING}", "listen c0") for n in range(CLIENTS - 2)
        ]
    await desk.ask("ping")
    with timed("every channel is handed over"):
        news = await chief.ask("break")
    assert len({line.split()[-1] for line in news[:-2]}) == CHANNELS and news[-2] == "relieved"

    with timed("20 of the largest messages reach everyone"):
        chief.transport.write(f"post c0 {LONG}\n".encode() * 20)
        copies = [await one.read_through("message c0 20 ") for one in officers]
    marks = [line.split()[3] for lines in copies for line in lines if line.startswith("message")]
    assert len(marks) == 20 * len(officers) and marks.count("responsible") == 20

    with timed("a full house drops"):
        for one in officers:
            one.transport.abort()
        board = ["covered"]
        while any(line.startswith("covered") for line in board):
            await asyncio.sleep(0.1)
            board = (await desk.ask("status"))[-CHANNELS - 1 :]


async def everyone_listens():
    """An officer's leaving is handled even when it touches a million subscriptions."""
    clients = [await connect(f"l{n}") for n in range(CLIENTS)]
    with timed("a full house listens to every channel"):
        for one in clients:
            one.transport.write("".join(f"listen c{n}\n" for n in range(CHANNELS)).encode())
            await one.read_through(f"ok listen c{CHANNELS - 1} ")
    await clients[0].ask("duty 1 q0")
    with timed("one of them drops"):
        clients[0].transport.abort()
        await clients[1].read_through("uncovered c0 1")


async def flood_and_silence():
    """An officer who pings outlasts a flood, and is replaced on falling silent."""
    ann = await connect("ann", "duty 1 q0")
    sensors = [await connect(f"s{n}") for n in range(20)]
    for sensor in sensors:
        sensor.transport.write(b"post c0 alarm\n" * 2200)
    lines = []
    while not any(" c0 44000 " in line for line in lines[-3000:]):
        lines += await ann.ask("ping")
        await asyncio.sleep(0.2)
    numbers = [int(line.split()[2]) for line in lines if " responsible " in line]
    assert numbers == list(range(1, 44001))

    await ann.read_through("bye silent")
    bob = await connect("bob")
    assert (await bob.ask("status"))[0] == "uncovered c0 44001"


run(longest_chain(), "10m", most_seconds=240)
run(everyone_leaves(), "10m", most_seconds=240)
run(everyone_listens(), "10m", most_seconds=240)
run(flood_and_silence(), "4s", most_seconds=240)
