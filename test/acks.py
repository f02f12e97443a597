#!/usr/bin/env python3
"""Has officers answer each of thousands of alarms with its own ack, while others listen."""
import asyncio

from harness import (
    FAST, SHORT, acknowledge_each, broker, check_acked, gas_channels, on_link, open_alarms, timed,
    write_posts,
)


async def colleagues_acknowledge(count, speed, hoist_posts):
    """An officer who only listens outlasts their acks, which don't wait for her."""
    await open_alarms(count, SHORT)
    ann = await on_link("ann", speed, "duty 1 shaft", *(f"listen c{n}" for n in range(count)))
    storm = asyncio.create_task(write_posts("sensor", "hoist", hoist_posts))
    await asyncio.sleep(2)
    officers = [await on_link(f"o{n}", FAST) for n in range(count)]
    acks = asyncio.gather(*(acknowledge_each(one, "1 gas", 1000) for one in officers))
    await asyncio.wait_for(acks, 5)

    await storm
    lines = await ann.ask("stay")  # Only an officer on duty gets an ok.
    hoist = [int(line.split()[2]) for line in lines if line.startswith("message hoist")]
    assert hoist == list(range(1, hoist_posts + 1))
    check_acked(lines, count)


async def eight_colleagues_in_a_storm():
    await colleagues_acknowledge(8, 200_000, 2000)


async def thirty_colleagues():
    await colleagues_acknowledge(30, 100_000, 0)


for scene, channels in [
    (eight_colleagues_in_a_storm, "hoist shaft\n" + gas_channels(8, "10m")),
    (thirty_colleagues, "hoist shaft\n" + gas_channels(30, "10m")),
]:
    with broker("10s", channels), timed(scene.__name__):
        asyncio.run(asyncio.wait_for(scene(), 60))
