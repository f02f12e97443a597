#!/usr/bin/env python3
"""Sends storms of alarms to officers on links of several speeds, with the kernel's own buffers."""
import asyncio
import socket
import time

from harness import CLIENTS, LONG, MBIT, PORT, connect, on_link, run

MINE = "gas-north gas\ngas-south gas\nfire fire\nhoist shaft\n"


def posts(count, size):
    return "".join(f"post gas-north {str(n).zfill(size)}\n" for n in range(count)).encode()


async def storm(senders=20, count=1000, size=1000):
    """Starts the senders. Returns a task that gives each post's officer, in order of number."""
    clients = [await connect(f"s{n}") for n in range(senders)]
    for client in clients:
        client.transport.write(posts(count, size) + b"quit\n")

    async def officers():
        lines = [line for client in clients for line in await client.read_through("ok quit")]
        replies = [line.split() for line in lines if line.startswith("ok post")]
        replies.sort(key=lambda words: int(words[3]))
        assert [int(words[3]) for words in replies] == list(range(1, senders * count + 1))
        return [words[4] for words in replies]

    return asyncio.create_task(officers())


async def check_gets_all(officer, mark, total=20_000):
    """Checks that gas-north's messages come in order, and each sender's too. Returns the rest."""
    lines = await officer.read_through(f"message gas-north {total} ")
    messages = [line.split() for line in lines if line.startswith("message gas-north")]
    assert [words[2:4] for words in messages] == [[str(n + 1), mark] for n in range(total)]
    counts = {}
    for *_, sender, text in messages:
        assert int(text) == counts.get(sender, 0)
        counts[sender] = int(text) + 1
    lines += await officer.check_on_duty()
    return [line for line in lines if not line.startswith(("message gas-north", "ok "))]


async def two_officers():
    """Both the officer and another who listens outlast the big storm."""
    bob = await on_link("bob", 100 * MBIT)
    ann = await on_link("ann", 100 * MBIT, "duty 1 gas")
    await bob.ask("duty 1 gas")
    await bob.ask("listen gas-north")
    assert await (await storm()) == ["ann"] * 20_000
    assert await check_gets_all(ann, "responsible") == ["covered gas-south 1 bob"]
    assert await check_gets_all(bob, "copy") == []


async def lone_alarms():
    """An alarm waits for one post of each sender, and only if it's for the officer who's behind."""
    dee = await on_link("dee", 10 * MBIT, "duty 1 shaft")
    ann = await on_link("ann", 10 * MBIT, "duty 2 gas")
    senders = await storm(200, 100, 200)
    await asyncio.sleep(0.3)
    south, hoist = await connect("south"), await connect("hoist")
    start = time.monotonic()
    south.transport.write(b"post gas-south leak\n")
    assert await hoist.ask("post hoist stuck") == ["ok post hoist 1 dee"]
    assert await south.read_through("ok post") == ["ok post gas-south 1 ann"]
    assert time.monotonic() - start < 1
    await dee.read_through("message hoist 1 responsible")

    # It also reaches ann long before the storm's end.
    others = await check_gets_all(ann, "responsible")
    assert others == ["message gas-south 1 responsible south leak"]
    assert ann.received.index(b"message gas-south") < len(ann.received) / 2
    assert await senders == ["ann"] * 20_000


async def slow_officer():
    """An officer who reads 1 MB in each --silence hasn't stopped reading."""
    ann = await on_link("ann", 4 * MBIT, "duty 2 gas")
    assert await (await storm(20, 150)) == ["ann"] * 3000
    assert await check_gets_all(ann, "responsible", 3000) == []


async def senders_who_have_gone():
    """Their posts wait too."""
    ann = await on_link("ann", 10 * MBIT, "duty 2 gas")
    for n in range(200):
        with socket.create_connection(("127.0.0.1", PORT)) as connection:
            connection.sendall(f"hello s{n}\n".encode() + posts(100, 200))
    assert await check_gets_all(ann, "responsible") == []


async def stuck_officer():
    """An officer who pings but doesn't read is replaced, and the posts go on to her successor."""
    await on_link("ann", 0, "duty 2 gas")
    bob = await on_link("bob", 1000 * MBIT, "duty 2 gas")
    officers = await (await storm())
    given = officers.count("ann")
    assert officers == ["ann"] * given + ["bob"] * (20_000 - given)
    news = [line for line in await bob.check_on_duty() if not line.startswith(("message", "ok "))]
    assert news == [f"handover gas-north {given + 1} ann bob", "handover gas-south 1 ann bob"]


async def sensor_behind_a_stuck_officer():
    """Its hellos outwait the officer, so a sensor that connects for each alarm loses none."""
    await on_link("ann", 0, "duty 2 gas")
    bob = await on_link("bob", 1000 * MBIT, "duty 2 gas")
    senders = await storm()
    await asyncio.sleep(1)
    for n in range(1, 21):
        with socket.create_connection(("127.0.0.1", PORT)) as connection:
            connection.sendall(f"hello sensor\npost gas-south {n}\n".encode())
        await asyncio.sleep(0.5)
    lines = await bob.read_through("message gas-south 20 ")
    assert [line for line in lines if line.startswith("message gas-south")] == [
        f"message gas-south {n} responsible sensor {n}" for n in range(1, 21)
    ]
    await senders


async def long_line_of_hellos():
    """Many hellos wait for one name, and then all go on amid a storm, within their 2 s."""
    ann = await connect("ann", "duty 2 gas")
    ann.transport.pause_reading()
    bob = await on_link("bob", 100 * MBIT, "duty 2 gas")
    senders = await storm()
    await asyncio.sleep(1)
    count = 1000
    for n in range(count):
        with socket.create_connection(("127.0.0.1", PORT)) as connection:
            connection.sendall(f"hello sensor\npost gas-south {n}\n".encode())
    await asyncio.sleep(2.5)
    ann.transport.abort()
    await bob.read_through(f"message gas-south {count} ")
    await senders


async def stuck_listener():
    """A listener who is off duty doesn't hold up the storm for their --silence, and is dropped."""
    ann = await on_link("ann", 1000 * MBIT, "duty 2 gas")
    cal = await connect("cal", "listen gas-north")
    cal.transport.pause_reading()
    assert await asyncio.wait_for(await storm(), 20) == ["ann"] * 20_000
    assert await check_gets_all(ann, "responsible") == []
    cal.transport.resume_reading()
    await cal.read_through("bye too-slow")


async def everyone_waits():
    """Senders who have gone keep their places while their posts wait, and none is lost."""
    ann = await connect("ann", "duty 1 gas")
    ann.transport.pause_reading()
    bulk = await connect("bulk")
    bulk.transport.write(f"post gas-north {LONG}\n".encode() * 2000)
    await asyncio.sleep(2)
    for n in range(CLIENTS - 2):
        with socket.create_connection(("127.0.0.1", PORT)) as connection:
            connection.sendall(f"hello s{n}\npost gas-north {LONG}\n".encode())
            connection.recv(1)
    with socket.create_connection(("127.0.0.1", PORT)) as connection:
        connection.sendall(b"hello late\n")
        assert connection.recv(100) == b"bye full\n"

    ann.transport.resume_reading()
    lines = await ann.read_through(f"message gas-north {2000 + CLIENTS - 2} ")
    assert len({line.split()[4] for line in lines}) == CLIENTS - 1


run(two_officers(), "10s", MINE, most_seconds=60)
run(lone_alarms(), "10s", MINE, most_seconds=60)
run(slow_officer(), "2s", MINE, most_seconds=60)
run(senders_who_have_gone(), "10s", MINE, most_seconds=60)
run(stuck_officer(), "2s", MINE, most_seconds=60)
run(sensor_behind_a_stuck_officer(), "10s", MINE, most_seconds=60)
run(long_line_of_hellos(), "10m", MINE, most_seconds=60)
run(stuck_listener(), "10m", MINE, most_seconds=60)
run(everyone_waits(), "10m", MINE, most_seconds=60)
