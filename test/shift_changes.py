"""All the scenes in which newcomers go on duty while officers wait for breaks, in a full house.

Together they take over a minute, so shift_costs.py and shift_waits.py each run half.
"""
import asyncio
import itertools
import statistics

from harness import CHANNELS, CLIENTS, EVERYTHING, about_broker, connect, run, timed

MOST_COST = 0.01  # Of a newcomer who can relieve nobody, in seconds of the processor's time.
MOST_WAIT = 6  # Of an alarm, in seconds.


def qualifications(prefix, numbers):
    return " ".join(f"{prefix}{n}" for n in numbers)


async def on_duty(prefix, duties):
    return [await connect(f"{prefix}{n}", f"duty {duty}") for n, duty in enumerate(duties)]


async def ask_for_breaks(officers):
    for one in officers:
        assert "relieved" not in await one.ask("break")


async def whole_shift_waits(places_left):
    """Returns 500 officers who wait for breaks, among others who can't help."""
    for one in await on_duty("idle", ["1 first-aid"] * (CLIENTS - CHANNELS - places_left)):
        one.transport.pause_reading()  # Reading all their notices would only slow this script.
    officers = await on_duty("o", [f"1 {EVERYTHING}"] * CHANNELS)
    await ask_for_breaks(officers)
    return officers


# What one newcomer costs.

TIGHT = 400  # The officers on these first channels want a break. The others have plenty of cover.
ALL_TIGHT = qualifications("q", range(TIGHT))

# The duties of those who want a break, and of anyone who could take a part of their work.
WAITING = {
    "all at their limits": ([f"1 {ALL_TIGHT}"] * TIGHT, []),
    "each needing more room than is left": ([f"2 {ALL_TIGHT}"] * (TIGHT // 2), [f"1 {ALL_TIGHT}"]),
    "each the only one qualified": ([f"3 q{n}" for n in range(TIGHT)], []),
}

# The duty of each other officer.
OTHERS = {
    "alike": lambda n: f"1 {qualifications('q', range(TIGHT, CHANNELS))}",
    "varied": lambda n: f"2 q{TIGHT + n % (CHANNELS - TIGHT)}",
}


def processor_seconds():
    return int(about_broker("schedstat").split()[0]) / 1e9


async def cost_of_a_newcomer(waiting, helpers, other):
    officers = await on_duty("o", waiting)
    await on_duty("other", [other(n) for n in range(CLIENTS - TIGHT - 10)] + helpers)
    await ask_for_breaks(officers)

    costs = []
    for n in range(5):
        newcomer = await connect(f"new{n}")
        before = processor_seconds()
        await newcomer.ask(f"duty {other(n)}")
        costs.append(processor_seconds() - before)
    return statistics.median(costs)


async def one_relief():
    """A newcomer who could relieve any of 500 officers relieves the first who asked."""
    await whole_shift_waits(places_left=1)
    with timed("a newcomer relieves one of 500"):
        relief = await connect("relief")
        news = await relief.ask(f"duty 1 {EVERYTHING}")
    assert news == ["handover c0 1 o0 relief", f"ok duty {CHANNELS}"]


def check_costs():
    costs = []
    for waiting, others in itertools.product(WAITING, OTHERS):
        scene = cost_of_a_newcomer(*WAITING[waiting], OTHERS[others])
        costs.append(run(scene, "10m", most_seconds=240))
        print(f"{waiting}, among others who are {others}: {costs[-1]:.3f} s", flush=True)
    assert max(costs) < MOST_COST
    run(one_relief(), "10m", most_seconds=240)


# How long an alarm waits when many go on duty at once.

MINE = (
    "".join(f"c{n} q{n}\n" for n in range(249))
    + "".join(f"d{n} r{n}\n" for n in range(250))
    + "gas gas 2s\n"
)
ALL = qualifications("r", range(250))
HALF = qualifications("r", range(125))
ALONE = [f"1 r{n}" for n in range(250)]

# Why the breaks have to wait: the duties of those who ask, of the newcomers, and how many are
# relieved. Each search for a relief also follows a chain through 250 other officers.
SHIFTS = {
    "newcomers with no channel": (ALONE, ["1 first-aid"] * 1400, 0),
    "newcomers for another channel": (ALONE, ["1 gas"] * 1400, 0),
    "the only ones qualified, with room": ([f"3 r{n}" for n in range(250)], ["9 q0"] * 1400, 0),
    "newcomers for half of each one's channels": (
        [f"2 r{n} r{n + 125}" for n in range(125)], [f"2 {HALF}"] * 1400, 0,
    ),
    "reliefs among other newcomers": (ALONE, ([f"1 {ALL}"] + ["1 gas"] * 4) * 250, 250),
    "two newcomers for each relief": ([f"2 {ALL}"] * 125, [f"1 {ALL}", "1 gas"] * 250, 125),
}


async def post_behind_newcomers(duties, line, most_seconds):
    """Has them all go on duty at once, just before a post. Returns them, and its reply."""
    newcomers = [await connect(f"new{n}") for n in range(len(duties))]
    sensor = await connect("sensor")
    for one, duty in zip(newcomers, duties):
        one.transport.write(f"duty {duty}\n".encode())
    with timed(f"an alarm behind {len(duties)} newcomers"):
        lines = await asyncio.wait_for(sensor.ask(line), most_seconds)
    return newcomers, lines[-1]


async def alarm_while_breaks_wait(breaks, duties, relieved):
    await connect("ann", "duty 1 gas")
    await on_duty("o", ["1 q0"] + [f"1 q{n - 1} q{n}" for n in range(1, 250)])
    waiting = await on_duty("w", breaks)
    await ask_for_breaks(waiting)
    newcomers, reply = await post_behind_newcomers(duties, "post gas leak", MOST_WAIT)
    assert reply == "ok post gas 1 ann"

    for one in newcomers:
        await one.read_through("ok duty")
    for n, one in enumerate(waiting):
        await one.ask("ping")
        assert (b"relieved" in one.received) == (n < relieved)


async def alarm_while_a_whole_shift_is_relieved():
    leavers = await whole_shift_waits(places_left=CHANNELS + 1)
    await post_behind_newcomers([f"1 {EVERYTHING}"] * CHANNELS, "post c0 alarm", 30)
    for one in leavers:
        await one.read_through("relieved")


def check_waits():
    for name, shift in SHIFTS.items():
        print(name, flush=True)
        run(alarm_while_breaks_wait(*shift), "10m", MINE)
    run(alarm_while_a_whole_shift_is_relieved(), "10m", most_seconds=240)
