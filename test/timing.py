#!/usr/bin/env python3
"""Tries the built broker with timing that depends on the real kernel and clock."""
import asyncio
import contextlib
import signal
import socket
import time

from harness import CHANNELS, PORT, connect, run, signal_broker


async def board(client):
    return (await client.ask("status"))[-CHANNELS - 1 : -1]


async def paused():
    """An officer who keeps pinging outlasts a pause of the broker, and a silent one doesn't."""
    ann = await connect("ann", "duty 1 q0")
    await connect("bob", "duty 1 q1")
    for tick in range(16):
        if tick in (1, 7):
            signal_broker(signal.SIGSTOP if tick == 1 else signal.SIGCONT)
        ann.transport.write(b"ping\n")
        await asyncio.sleep(0.5)
    assert (await board(ann))[:2] == ["covered c0 1 ann", "uncovered c1 1"]


async def keep_pinging(client):
    while True:
        client.transport.write(b"ping\n")
        await asyncio.sleep(0.3)


def write_and_close(sender, count, gap):
    with socket.create_connection(("127.0.0.1", PORT)) as connection:
        connection.sendall(f"hello {sender}\n".encode())
        time.sleep(gap)
        connection.sendall("".join(f"post c0 {n}\n" for n in range(count)).encode())


async def senders_who_never_read():
    """Closing with replies unread resets the connection, but what had arrived is delivered."""
    ann = await connect("ann", "duty 1 q0")
    pings = asyncio.create_task(keep_pinging(ann))
    counts = {"large": 900, "paced": 1500} | {f"small{n}": 2 for n in range(100)}
    for at, (sender, count) in enumerate(counts.items()):
        await asyncio.to_thread(write_and_close, sender, count, at % 3 / 500)

    lines = await ann.read_through(f"message c0 {sum(counts.values())} ")
    pings.cancel()
    messages = [line.split()[4:] for line in lines if line.startswith("message")]
    for sender, count in counts.items():
        assert [int(text) for name, text in messages if name == sender] == list(range(count))


async def sensor_that_connects_for_each_alarm():
    """Each hello arrives before the broker has noticed the end of the last connection."""
    bob = await connect("bob", "duty 1 q0")
    for n in range(300):
        with socket.create_connection(("127.0.0.1", PORT)) as connection:
            connection.sendall(f"hello sensor\npost c0 {n}\n".encode())
    lines = await bob.read_through("message c0 300 ")
    assert sorted(int(line.split()[-1]) for line in lines) == list(range(300))


async def reset_within_an_overlong_line():
    """The rest of a line that was being skipped doesn't pass for a post."""
    ann = await connect("ann", "duty 1 q0")
    with socket.create_connection(("127.0.0.1", PORT)) as connection:
        connection.sendall(b"hello sensor\n" + b"x" * 5000)
        await asyncio.sleep(0.3)
        signal_broker(signal.SIGSTOP)
        connection.sendall(b"post c0 tail\npost c0 whole\n")
    signal_broker(signal.SIGCONT)
    assert await ann.read_through("message ") == ["message c0 1 responsible sensor whole"]


async def sender_who_only_reads_later():
    """A sender who shuts its own side still gets every reply, for longer than --silence."""
    sensor = await connect("sensor")
    sensor.transport.write(f"post c0 {'x' * 200}\n".encode() * 1700)
    sensor.transport.write_eof()
    assert len(await sensor.read_through("ok post c0 1700 ")) == 1700


async def silence_behind_queued_lines():
    """Queued lines don't keep a silent officer on duty, even if the kernel holds most of them."""
    desk = await connect("desk")
    pinger = await connect("pinger", "duty 1 q0")
    pings = [asyncio.create_task(keep_pinging(one)) for one in (desk, pinger)]
    pinger.transport.write(b"ping\n" * 4000)
    for queued in [b"ping\n" * 4000, b"ping\n" * 100_000, f"ping{' ' * 200}\n".encode() * 1650]:
        ann = await connect("ann", "duty 1 q1")
        start = time.monotonic()
        ann.transport.write(queued)
        await desk.read_through("uncovered c1 ")
        assert 1.9 < time.monotonic() - start < 3.5
        ann.transport.abort()

    for task in pings:
        task.cancel()
    assert (await board(desk))[0] == "covered c0 1 pinger"


async def alarm_behind_queued_lines():
    """On a busy broker, an alarm doesn't wait for the officer's own lines to be carried out."""
    ann = await connect("ann", "duty 1 q0")
    with contextlib.ExitStack() as stack:
        others = [
            stack.enter_context(socket.create_connection(("127.0.0.1", PORT))) for _ in range(500)
        ]
        for n, other in enumerate(others):
            other.sendall(f"hello o{n}\n".encode())
            other.recv(1)

        # They all take turns, so ann's lines are carried out slowly without ever reaching the pace.
        signal_broker(signal.SIGSTOP)
        for other in others:
            other.sendall(b"ping\n" * 900)
        ann.transport.write(b"post c0 alarm\n" + b"ping\n" * 700)
        signal_broker(signal.SIGCONT)
        await ann.read_through("message c0 1 responsible")
        assert ann.received.count(b"ok ping") < 700


run(paused(), "2s", most_seconds=60)
run(senders_who_never_read(), "2s", most_seconds=60)
run(sensor_that_connects_for_each_alarm(), "10m", most_seconds=60)
run(reset_within_an_overlong_line(), "2s", most_seconds=60)
run(sender_who_only_reads_later(), "2s", most_seconds=60)
run(silence_behind_queued_lines(), "2s", most_seconds=60)
run(alarm_behind_queued_lines(), "10m", most_seconds=60)
