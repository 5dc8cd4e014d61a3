#!/usr/bin/env python3
"""Cuts clients of the built server off without a close, on Linux. It takes about seven minutes.

A scene can't show this, since the simulated network ignores a socket's timeouts. This is in Python
because Stet can't give a socket a packet filter. Run `stet build` first, or set PROGRAM.
"""
import ctypes
import os
import select
import socket
import struct
import subprocess
import sys
import time
from concurrent.futures import ThreadPoolExecutor
from contextlib import suppress
from itertools import product

SO_ATTACH_FILTER, SO_DETACH_FILTER = 26, 27
DROP_EVERYTHING = ctypes.create_string_buffer(struct.pack("HBBI", 0x06, 0, 0, 0))


class Peer:
    def __init__(self, port, first_line):
        self.socket = socket.create_connection(("127.0.0.1", port))
        self.heard = ""
        self.send(first_line)

    def send(self, line):
        self.socket.sendall(f"{line}\n".encode())

    def hears(self, text, deadline):
        """Reads past this text, and returns False if it hasn't come by the deadline."""
        while text not in self.heard:
            if not select.select([self.socket], [], [], max(deadline - time.monotonic(), 0))[0]:
                return False
            more = self.socket.recv(1 << 16)
            assert more, "the server closed a connection"
            self.heard += more.decode()
        self.heard = self.heard.partition(text)[2]
        return True

    def expect(self, text):
        assert self.hears(text, time.monotonic() + 5), f"{text!r} didn't come"

    def unplug(self):
        """Drops every packet that comes from now on, and returns the time."""
        time.sleep(0.3)  # All that has come so far is acknowledged first.
        program = struct.pack("HP", 1, ctypes.addressof(DROP_EVERYTHING))
        self.socket.setsockopt(socket.SOL_SOCKET, SO_ATTACH_FILTER, program)
        return time.monotonic()

    def plug_in(self):
        self.socket.setsockopt(socket.SOL_SOCKET, SO_DETACH_FILTER, 0)


def sleep_until(moment):
    time.sleep(max(moment - time.monotonic(), 0))


def start_chat(port, limit=1):
    ann = Peer(port, f"agent ann-0123456789abcdef {limit} billing=5 en=5")
    customer = Peer(port, "call billing en")
    ann.expect(" chats=1/")
    customer.expect("connected ann\n")
    return ann, customer


def dead_agent(port, speaks_at):
    ann, customer = start_chat(port, limit=2)
    start = ann.unplug()
    if speaks_at is not None:
        sleep_until(start + speaks_at)
        customer.send("say hello?")
    assert customer.hears("requeued\n", start + 200), "the customer wasn't told `requeued`"
    sleep_until(start + 240)
    Peer(port, "call billing en").expect("waiting position=2 level=1 estimate=none\n")


def dead_customer(port):
    ann, customer = start_chat(port)
    start = customer.unplug()
    sleep_until(start + 5)
    ann.send("say 1 hello?")
    assert ann.hears("ended 1\n", start + 200), "Ann wasn't told `ended`"


def short_cut(port):
    ann, customer = start_chat(port)
    start = customer.unplug()
    sleep_until(start + 5)
    ann.send("say 1 hello?")
    assert not customer.hears("message ", start + 25), "the cut let a message through"
    customer.plug_in()
    assert customer.hears("message hello?\n", start + 200), "the message never came"
    customer.send("say still here")
    ann.expect("message 1 still here\n")


def long_silence(port):
    ann, customer = start_chat(port)
    time.sleep(400)
    customer.send("say still here")
    ann.expect("message 1 still here\n")


def start_sides(port, side):
    """Returns that side of a new chat, the other side, and what the other's messages begin with."""
    ann, customer = start_chat(port)
    return (ann, customer, "say") if side == "agent" else (customer, ann, "say 1")


def is_noticed(port, side, quiet_for, writes):
    """Each write is a time from the cut, and a number of long messages to send then."""
    dead, other, say = start_sides(port, side)
    time.sleep(quiet_for)
    start = dead.unplug()
    news = "requeued\n" if side == "agent" else "ended 1\n"
    for at, count in writes:
        if other.hears(news, start + at):
            return
        for _ in range(count):
            other.send(f"{say} {'x' * 2000}")
    assert other.hears(news, start + 200), f"{news!r} didn't come"


def dies_with_no_room(port):
    """The customer has stopped reading, but not for so much that a write is blocked."""
    ann, customer = start_chat(port)
    for _ in range(100):
        ann.send(f"say 1 {'x' * 2000}")
    time.sleep(5)
    assert ann.hears("ended 1\n", customer.unplug() + 200), "Ann wasn't told `ended`"


def never_reads(port):
    """Her last lines are carried out, but she can't put off her drop by always sending more."""
    ann, customer = start_chat(port)
    deadline = time.monotonic() + 75
    ann.socket.settimeout(75)
    with suppress(OSError):
        while time.monotonic() < deadline:
            ann.send("\n" * 65536)
    assert customer.hears("requeued\n", deadline), "the customer wasn't told `requeued`"


def stays(port, side, quiet_for, writes_at):
    cut_off, other, say = start_sides(port, side)
    time.sleep(quiet_for)
    start = cut_off.unplug()
    if writes_at is not None:
        sleep_until(start + writes_at)
        other.send(f"{say} hello?")
    sleep_until(start + 29.8)
    cut_off.plug_in()
    sleep_until(start + 200)
    if writes_at is not None:
        cut_off.expect(" hello?\n")
    other.send(f"{say} still there?")
    cut_off.expect(" still there?\n")


SIDES = ("agent", "customer")
WRITES = [[], *[[(at, 1)] for at in range(0, 200, 19)], [(at, 20) for at in range(0, 200, 10)]]

CASES = [
    *product([dead_agent], (5, 80, None)),
    (dead_customer,),
    (short_cut,),
    (long_silence,),
    *product([is_noticed], SIDES, (0, 29), WRITES),
    (dies_with_no_room,),
    (never_reads,),
    *product([stays], SIDES, (0, 29, 59), (None, 0, 3, 29)),
]


def passes(case):
    """Runs a case against a server of its own."""
    scene, *arguments = case
    command = [os.environ.get("PROGRAM", "tmp/main"), "--listen=127.0.0.1:0"]
    command += ["--topics=billing,tech", "--languages=en,es", "--step=0s", "--breather=0s"]
    tokens = {
        "AGENT_TOKENS": "ann:ann-0123456789abcdef",
        "SUPERVISOR_TOKENS": "sue:sue-0123456789abcdef",
    }
    with subprocess.Popen(
        command, env=tokens, stdout=subprocess.PIPE, stderr=subprocess.DEVNULL
    ) as server:
        try:
            scene(int(server.stdout.readline().rpartition(b":")[2]), *arguments)
            return True
        except (AssertionError, OSError) as why:
            print(f"{scene.__name__} {arguments}: {why}", flush=True)
            return False
        finally:
            server.terminate()


with ThreadPoolExecutor(len(CASES)) as pool:
    passed = sum(pool.map(passes, CASES))
print(f"{passed} of {len(CASES)} cases passed")
sys.exit(passed < len(CASES))
