#!/usr/bin/env python3
"""Has officers take over and acknowledge many alarms, with the kernel's own buffers."""
import asyncio
import signal
import time

from harness import (
    CHANNELS, CLIENTS, FAST, LONG, MBIT, connect, gas_channels, on_link, open_alarms, run,
    signal_broker, without_holding_others_up, write_posts,
)

USUAL = "gas-north gas 60s\ngas-south gas\nfire fire 60s\nhoist shaft 2s\n"


async def take_over(count, speed):
    """An officer takes over channels that have 1,000 of the largest alarms each."""
    await open_alarms(count, LONG)
    ann = await on_link("ann", speed)
    ann.transport.write(f"duty {count} gas\n".encode())
    await ann.read_through(f"covered c{count - 1} 1001 ann")
    for n in range(count):
        lines = await ann.read_through(f"open c{n} 1000 ")
        assert lines == [f"open c{n} {number} - s {LONG}" for number in range(1, 1001)]
        ann.forget_what_was_read()
    assert await ann.read_through("ok duty") == [f"ok duty {count}"]
    await ann.check_on_duty()


async def long_takeover():
    await take_over(20, 100 * MBIT)


async def largest_takeover():
    """It's far more than a connection may hold in memory, and it doesn't hold up other clients."""
    await without_holding_others_up(take_over(CHANNELS, FAST))


async def everything_goes_overdue():
    """In a full house, every channel's officer is overdue at about one time, and is relieved."""
    officers = [await connect(f"o{n}", "duty 1 gas") for n in range(CLIENTS - 1)]
    sensor = await connect("sensor")
    start = time.monotonic()
    sensor.transport.write("".join(f"post c{n} leak\n" for n in range(CHANNELS)).encode())
    await sensor.read_through(f"ok post c{CHANNELS - 1} ")
    posted = time.monotonic()
    await sensor.read_through("overdue c0 1 o0")
    assert time.monotonic() - start >= 3
    await sensor.read_through(f"overdue c{CHANNELS - 1} 1 ")
    print(f"the last was announced {time.monotonic() - posted - 3:.2f} s after its time")
    for one in officers[:CHANNELS]:
        await one.read_through("relieved")


async def paused():
    """An ack that's sent during a pause of the broker is in time, and the clock then goes on."""
    ann = await connect("ann", "duty 1 shaft", "post hoist a", "post hoist b")
    signal_broker(signal.SIGSTOP)
    await asyncio.sleep(3)
    ann.transport.write(b"ack hoist 1\n")
    start = time.monotonic()
    signal_broker(signal.SIGCONT)
    assert await ann.read_through("overdue") == ["ok ack hoist 1", "overdue hoist 2 ann"]
    assert 2 <= time.monotonic() - start < 2.5


async def acks_in_a_storm():
    """An officer who keeps acknowledging what she has read is never overdue."""
    ann = await on_link("ann", 10 * MBIT, "duty 1 shaft")
    senders = asyncio.gather(*(write_posts(f"s{n}", "hoist") for n in range(20)))
    latest = 0
    while latest < 20_000:
        await asyncio.sleep(0.1)
        assert not ann.is_closed
        at = ann.received.rfind(b"message hoist ", 0, ann.received.rfind(b"\n"))
        if at >= 0:
            latest = int(ann.received[at : at + 30].split()[2])
            ann.transport.write(f"ack hoist {latest}\n".encode())

    await senders
    lines = await ann.ask("open hoist")
    numbers = [int(line.split()[2]) for line in lines if line.startswith("message hoist")]
    assert numbers == list(range(1, 20_001)) and lines[-1] == "ok open hoist 0"
    assert not any(line.startswith(("overdue", "error")) for line in lines)


run(long_takeover(), "2s", gas_channels(20, "10m"))
run(largest_takeover(), "10s", gas_channels(CHANNELS, "10m"))
run(everything_goes_overdue(), "10m", gas_channels(CHANNELS, "3s"))
run(paused(), "10m", USUAL)
run(acks_in_a_storm(), "2s", USUAL)
