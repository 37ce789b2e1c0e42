#!/usr/bin/env python3
"""Measures how much the work of mailing shows in other replies' times.

Each trial sends a malformed request on each of 24 connections, 0.5 ms apart, and a RESET just as
their replies fall due. It takes about 100 s, and needs a quiet machine.
"""
import asyncio
import random
import select
import socket
import statistics
import sys
import time
from concurrent.futures import ProcessPoolExecutor
from pathlib import Path

sys.path.append(str(Path(__file__).parent.parent / "test"))
from harness import PORT, STAFF_KEY, connect, running_server, tokens

TRIALS = 200  # for known addresses, and as many again for unknown ones
PROBES = 24
PROBE_GAP = 0.0005
MIN_REPLY_TIME = 0.1


def open_socket():
    client = socket.create_connection(("127.0.0.1", PORT))
    client.setsockopt(socket.IPPROTO_TCP, socket.TCP_NODELAY, 1)
    return client


def run_trial(probes, asker, address):
    """Returns each probe's reply time in ms. It spins, since a sleep would blur the times."""
    began = time.perf_counter()
    sent_at = {}
    for number, probe in enumerate(probes):
        while time.perf_counter() < began + number * PROBE_GAP:
            pass
        sent_at[probe] = time.perf_counter()
        probe.sendall(b"RESET\n")

    times, has_asked = [], False
    while sent_at:
        if not has_asked and time.perf_counter() >= began + MIN_REPLY_TIME:
            asker.sendall(f"RESET {address}\n".encode())
            has_asked = True
        for probe in select.select(list(sent_at), [], [], 0)[0]:
            times.append((time.perf_counter() - sent_at.pop(probe)) * 1000)
            assert probe.recv(100) == b"ERR malformed\n"

    assert asker.recv(100) == b"OK\n"
    time.sleep(random.uniform(0.02, 0.022))
    return times


def run_trials():
    probes, asker = [open_socket() for _ in range(PROBES)], open_socket()
    trials = {"known": [], "unknown": []}
    order = [(kind, number) for kind in trials for number in range(TRIALS)]
    random.shuffle(order)
    for kind, number in order:
        trials[kind].append(run_trial(probes, asker, f"{kind}{number}@example.com"))
    return trials["known"], trials["unknown"]


def compare(known_trials, unknown_trials, summarize):
    """Prints and returns the share of pairs in which the known address's probes came sooner."""
    known, unknown = list(map(summarize, known_trials)), list(map(summarize, unknown_trials))
    share = sum(a < b for a in known for b in unknown) / TRIALS**2
    gap = statistics.median(known) - statistics.median(unknown)
    print(f"{summarize.__name__}: {gap:+.3f} ms if known, and sooner in {share:.0%} of pairs")
    return share


async def main():
    async def add(number):
        assert await (await connect())(f"ADD known{number}@example.com {STAFF_KEY}") == "OK"

    async with running_server():
        await asyncio.gather(*map(add, range(TRIALS)))
        # The trials get their own process, so that the relay's work here can't delay them.
        with ProcessPoolExecutor(1) as pool:
            known, unknown = await asyncio.get_running_loop().run_in_executor(pool, run_trials)
        await asyncio.sleep(2)  # The last tokens are still to come.
    assert len(tokens) == TRIALS

    # With no leak, each share would be near 50%. What's left is in README.md.
    for summarize in [min, max]:
        compare(known, unknown, summarize)
    assert 0.3 <= compare(known, unknown, statistics.mean) <= 0.7


if __name__ == "__main__":
    asyncio.run(asyncio.wait_for(main(), 300))
