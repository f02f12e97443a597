#!/usr/bin/env python3
"""Has officers answer each of thousands of alarms with its own ack, while others listen."""
import asyncio
import time

from harness import (
    CHANNELS, FAST, SHORT, acknowledge_each, check_acked, connect, gas_channels, on_link,
    open_alarms, run, without_holding_others_up, write_posts,
)


async def burst():
    """An officer's ack for each alarm isn't slowed, but anyone else's acks are."""
    ann = await on_link("ann", FAST)
    acks = asyncio.create_task(acknowledge_each(ann, "1 gas", 7000))
    await asyncio.sleep(0.2)
    senders = [write_posts(f"s{n}", "gas-north", text=SHORT) for n in range(7)]
    lines, *_ = await asyncio.wait_for(asyncio.gather(acks, *senders), 10)
    replies = [line for line in lines if line.startswith("ok ack")]
    assert replies == [f"ok ack gas-north {n}" for n in range(1, 7001)]
    await ann.check_on_duty()
    assert (await ann.ask("open gas-north"))[-1] == "ok open gas-north 0"

    stranger = await connect("stranger")
    start = time.monotonic()
    stranger.transport.write(b"ack gas-north 1\n" * 2000)
    assert await stranger.ask("ping") == ["error not-responsible"] * 2000 + ["ok ping"]
    assert 4.9 < time.monotonic() - start < 7


async def takeover():
    await open_alarms(10, SHORT)
    ann = await on_link("ann", FAST)
    await asyncio.wait_for(acknowledge_each(ann, "10 gas", 10_000), 10)
    await ann.check_on_duty()


async def largest_takeover():
    """She listens to every channel too, and her 500,000 acks don't hold up other clients."""
    await open_alarms(CHANNELS, SHORT)
    ann = await on_link("ann", FAST, *(f"listen c{n}" for n in range(CHANNELS)))
    ann.acks_each = True
    ann.transport.write(f"duty {CHANNELS} gas\n".encode())
    await without_holding_others_up(ann.read_through(f"ok ack c{CHANNELS - 1} 1000"))
    assert ann.received.count(b"ok ack") == 1000 * CHANNELS
    await ann.check_on_duty()


async def colleagues_acknowledge(count, speed, hoist_posts):
    """An officer who only listens outlasts their acks, which don't wait for her."""
    await open_alarms(count, SHORT)
    ann = await on_link("ann", speed, "duty 1 shaft", *(f"listen c{n}" for n in range(count)))
    storm = asyncio.create_task(write_posts("sensor", "hoist", hoist_posts))
    await asyncio.sleep(2)
    officers = [await on_link(f"o{n}", FAST) for n in range(count)]
    acks = asyncio.gather(*(acknowledge_each(one, "1 gas", 1000) for one in officers))
    await asyncio.wait_for(acks, 5)

    await storm
    lines = await ann.check_on_duty()
    hoist = [int(line.split()[2]) for line in lines if line.startswith("message hoist")]
    assert hoist == list(range(1, hoist_posts + 1))
    check_acked(lines, count)


async def eight_colleagues_in_a_storm():
    await colleagues_acknowledge(8, 200_000, 2000)


async def thirty_colleagues():
    await colleagues_acknowledge(30, 100_000, 0)


run(burst(), "10s", "gas-north gas 60s\n")
run(takeover(), "10s", gas_channels(10, "60s"))
run(largest_takeover(), "10s", gas_channels(CHANNELS, "10m"))
run(eight_colleagues_in_a_storm(), "10s", "hoist shaft\n" + gas_channels(8, "10m"))
run(thirty_colleagues(), "10s", "hoist shaft\n" + gas_channels(30, "10m"))
