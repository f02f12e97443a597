"""Starts the built broker, and plays its clients on real sockets."""
import asyncio
import contextlib
import os
import re
import resource
import socket
import subprocess
import time

PORT = int(os.environ["PORT"])
CHANNELS = 500
CLIENTS = 2000
MBIT = 125_000  # In bytes a second.
FAST = 10_000 * MBIT
SHORT, LONG = "CH4 high", "x" * 1000
NUMBERED = "".join(f"c{n} q{n}\n" for n in range(CHANNELS))  # Channel cN needs qualification qN.
EVERYTHING = " ".join(f"q{n}" for n in range(CHANNELS))
ALARM = re.compile(rb"^(?:open (\S+ \d+)|message (\S+ \d+) responsible) .*\n", re.MULTILINE)

_broker = None  # The process of the scene that is running.


class Client(asyncio.Protocol):
    """Keeps all that it's sent, and reads it only when asked."""

    def __init__(self):
        self.received = bytearray()
        self.read_to = 0
        self.changed = asyncio.Event()
        self.is_closed = False
        self.acks_each = False  # Whether it answers each alarm with an ack of its own.

    def data_received(self, data):
        start = self.received.rfind(b"\n") + 1
        self.received += data
        if self.acks_each:
            alarms = ALARM.findall(self.received, start)
            self.transport.write(b"".join(b"ack %s\n" % (one or other) for one, other in alarms))
        self.changed.set()

    def connection_lost(self, error):
        self.is_closed = True
        self.changed.set()

    async def read_through(self, text):
        """Returns the unread lines, up to the first that has this text."""
        start = self.read_to
        while (at := self.received.find(text.encode(), start)) < 0 or (
            end := self.received.find(b"\n", at)
        ) < 0:
            assert not self.is_closed, f"closed before {text}: {self.received[-200:]}"
            if at < 0:
                start = max(start, len(self.received) - len(text))
            self.changed.clear()
            await self.changed.wait()
        lines = self.received[self.read_to : end].decode().split("\n")
        self.read_to = end + 1
        return lines

    def forget_what_was_read(self):
        del self.received[: self.read_to]
        self.read_to = 0

    async def ask(self, line):
        self.transport.write(f"{line}\n".encode())
        return await self.read_through(f"ok {line.split()[0]}")

    async def check_on_duty(self):
        """Returns the unread lines. Only an officer on duty gets an ok for a `stay`."""
        return await self.ask("stay")


async def connect(name, *commands):
    loop = asyncio.get_running_loop()
    transport, client = await loop.create_connection(Client, "127.0.0.1", PORT)
    client.transport = transport
    for line in [f"hello {name}", *commands]:
        await client.ask(line)
    return client


async def on_link(name, speed, *commands, heartbeat=b"ping\n"):
    """Connects a client who pings twice a second, and reads this many bytes a second."""
    client = await connect(name, *commands)
    client.transport.pause_reading()
    link = socket.fromfd(
        client.transport.get_extra_info("socket").fileno(), socket.AF_INET, socket.SOCK_STREAM
    )
    link.setblocking(False)

    async def ping():
        while not client.transport.is_closing():
            client.transport.write(heartbeat)
            await asyncio.sleep(0.5)

    async def read():
        due = time.monotonic()
        with link:
            while speed and (data := await asyncio.get_running_loop().sock_recv(link, 16_384)):
                client.data_received(data)
                due = max(due, time.monotonic() - 0.05) + len(data) / speed
                await asyncio.sleep(due - time.monotonic())
        if speed:
            client.connection_lost(None)

    client.tasks = [asyncio.create_task(ping()), asyncio.create_task(read())]
    return client


def gas_channels(count, ack_time):
    return "".join(f"c{n} gas {ack_time}\n" for n in range(count))


async def write_posts(sender, channel, count=1000, text=LONG):
    client = await connect(sender)
    client.transport.write(f"post {channel} {text}\n".encode() * count + b"quit\n")
    await client.read_through("ok quit")


async def open_alarms(channel_count, text):
    """Opens 1,000 alarms on each of the first channels."""
    for n in range(channel_count):
        await write_posts("s", f"c{n}", text=text)


async def acknowledge_each(officer, duty, count):
    """Has an officer go on duty and ack each alarm, until this many acks have succeeded."""
    officer.acks_each = True
    officer.transport.write(f"duty {duty}\n".encode())
    lines = []
    for _ in range(count):
        lines += await officer.read_through("ok ack")
    assert not any(line.startswith(("error", "overdue", "bye")) for line in lines)
    return lines


def check_acked(lines, channel_count):
    """Each channel's `acked` lines have rising numbers, and the last has 1000."""
    for n in range(channel_count):
        numbers = [int(line.split()[2]) for line in lines if line.startswith(f"acked c{n} ")]
        assert numbers == sorted(set(numbers)) and numbers[-1] == 1000


def signal_broker(number):
    _broker.send_signal(number)


def about_broker(name):
    """Returns one of the broker's files in /proc."""
    with open(f"/proc/{_broker.pid}/{name}") as file:
        return file.read()


async def without_holding_others_up(work):
    desk = await connect("desk")
    waits = []

    async def keep_asking():
        while True:
            start = time.monotonic()
            await desk.ask("ping")
            waits.append(time.monotonic() - start)
            await asyncio.sleep(0.02)

    asking = asyncio.create_task(keep_asking())
    await work
    asking.cancel()
    peak = re.search(r"VmHWM:\s*(\d+)", about_broker("status"))[1]
    print(f"the longest wait was {max(waits):.2f} s, and the broker took {int(peak) >> 10} MB")
    assert max(waits) < 2


@contextlib.contextmanager
def timed(what):
    start = time.monotonic()
    yield
    print(f"{what}: {time.monotonic() - start:.2f} s", flush=True)


def run(scene, silence, channels=NUMBERED, most_seconds=120):
    """Runs a scene on a fresh broker, which then has to stop cleanly. Returns its result."""
    global _broker
    _, most_files = resource.getrlimit(resource.RLIMIT_NOFILE)
    resource.setrlimit(resource.RLIMIT_NOFILE, (min(most_files, 4 * CLIENTS), most_files))
    with open("channels", "w") as file:
        file.write(channels)
    command = [os.environ["PROGRAM"], "--listen", f"127.0.0.1:{PORT}", "--channels", "channels"]
    with open("log", "w") as log:
        _broker = subprocess.Popen(
            [*command, "--silence", silence], stdout=subprocess.PIPE, stderr=log
        )
    try:
        assert _broker.stdout.readline().startswith(b"listening on")
        with timed(scene.__name__):
            result = asyncio.run(asyncio.wait_for(scene, most_seconds))
        _broker.terminate()
        assert _broker.wait(30) == 0
        return result
    finally:
        _broker.kill()
