#!/usr/bin/env python3
"""Talks to the built broker over a real socket."""
import os
import socket
import subprocess

port = int(os.environ["PORT"])
with open("channels", "w") as file:
    file.write("north gas\n")
broker = subprocess.Popen(
    [os.environ["PROGRAM"], "--listen", f"127.0.0.1:{port}", "--channels", "channels"],
    stdout=subprocess.PIPE,
)
try:
    assert broker.stdout.readline().startswith(b"listening on")
    ann = socket.create_connection(("127.0.0.1", port), timeout=20)
    ann.sendall(b"hello ann\nping\nquit\n")
    assert ann.makefile().read().endswith("ok hello\nok ping\nok quit\n")
    broker.terminate()
    assert broker.wait(20) == 0
finally:
    broker.kill()
