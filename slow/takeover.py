#!/usr/bin/env python3
"""An officer on a slow link takes over the channels that she listens to, and acks each alarm.

This takes over a minute, so the gate doesn't run it. Run it as README.md says.
"""
import pathlib
import sys

sys.path.append(str(pathlib.Path(__file__).parent.parent / "test"))
from harness import LONG, acknowledge_each, check_acked, gas_channels, on_link, open_alarms, run


async def takeover_by_a_listener():
    await open_alarms(12, LONG)
    ann = await on_link("ann", 180_000, *(f"listen c{n}" for n in range(12)))
    lines = await acknowledge_each(ann, "12 gas", 12_000)
    assert sum(line.startswith("open ") for line in lines) == 12_000
    check_acked(lines + await ann.check_on_duty(), 12)


run(takeover_by_a_listener(), "10s", gas_channels(12, "10m"), most_seconds=180)
