#!/usr/bin/env python3
"""Has a listener who is far behind in a storm raise an alarm, or go on duty."""
import asyncio

from harness import FAST, LONG, connect, on_link, run, timed, write_posts


async def keep_posting():
    await asyncio.gather(*(write_posts(f"s{n}", "gas") for n in range(4)))
    sender = await connect("steady")
    while True:
        sender.transport.write(f"post gas {LONG}\n".encode() * 19)
        await asyncio.sleep(0.1)


async def listener_in_a_storm():
    """Three listeners share one storm, and each has a channel of his own to act on."""
    cal = await on_link("cal", FAST, "duty 2 fire")
    desk = await on_link("desk", FAST)
    bob = await on_link("bob", 200_000, "listen gas")
    dee = await on_link("dee", 200_000, "listen gas")
    eve = await on_link("eve", 200_000, "listen gas", heartbeat=b"status\n")
    storm = asyncio.create_task(keep_posting())
    await asyncio.sleep(15)

    for client, line, reader, news in [
        (bob, "post fire smoke", cal, "message fire 1 responsible bob smoke"),
        (dee, "duty 1 shaft", desk, "covered hoist 1 dee"),
        (eve, "post belt smoke", cal, "message belt 1 responsible eve smoke"),
    ]:
        with timed(line):
            client.transport.write(f"{line}\n".encode())
            await asyncio.wait_for(reader.read_through(news), 10)

    storm.cancel()
    lines = await bob.read_through("ok post")
    assert lines[-1] == "ok post fire 1 cal"
    numbers = [int(line.split()[2]) for line in lines if line.startswith("message gas")]
    assert len(numbers) > 4000 and numbers == list(range(1, len(numbers) + 1))


run(listener_in_a_storm(), "10s", "gas gas\nfire fire\nbelt fire\nhoist shaft\n")
