#!/usr/bin/env python3
"""Has an officer take many overdue channels, with the kernel's own buffers."""
from harness import (
    CHANNELS, FAST, LONG, MBIT, gas_channels, on_link, run, without_holding_others_up, write_posts,
)


def channels_to_take(count):
    """ann alone can cover the hoist and bob the fire, so neither is relieved for being overdue."""
    return gas_channels(count, "1s") + "hoist shaft\nfire fire\n"


async def take_each(count, speed):
    """bob takes ann's overdue channels, which have 1,000 of the largest alarms each."""
    ann = await on_link("ann", FAST, f"duty {CHANNELS} gas shaft")
    bob = await on_link("bob", speed, f"duty {CHANNELS} gas fire")
    for n in range(count):
        await write_posts("s", f"c{n}")
        await ann.read_through(f"message c{n} 1000 ")
        ann.forget_what_was_read()
    await bob.read_through(f"overdue c{count - 1} 1 ann")

    bob.transport.write("".join(f"take c{n}\n" for n in range(count)).encode())
    for n in range(count):
        await bob.read_through(f"handover c{n} 1001 ann bob")
        shown = [f"open c{n} {number} ann s {LONG}" for number in range(1, 1001)]
        assert await bob.read_through("ok take") == [*shown, f"ok take c{n}"]
        bob.forget_what_was_read()
    await bob.check_on_duty()


async def long_takes():
    await take_each(20, 50 * MBIT)


async def largest_takes():
    await without_holding_others_up(take_each(CHANNELS - 2, FAST))


run(long_takes(), "2s", channels_to_take(20))
run(largest_takes(), "10s", channels_to_take(CHANNELS - 2))
