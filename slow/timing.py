#!/usr/bin/env python3
"""Measures how much the work that an account causes shows in other replies' times.

Each round sends a probe, which is a malformed request, on each of 180 connections, 0.5 ms apart.
Just as their replies fall due, it sends a RESET for a known or an unknown address, so the first of
them are answered during the lookup. The token is mailed at a random time in the next second, which
is often while a later round's replies are falling due. The relay says when that was.

It takes three minutes, and needs a quiet machine. It has to fail if `hold_until` in src/talk.stet
calls `tasks.sleep` in place of `Timer.sleep`.
"""
import asyncio
import random
import select
import socket
import statistics
import sys
import time
from collections import namedtuple
from concurrent.futures import ProcessPoolExecutor
from pathlib import Path

sys.path.append(str(Path(__file__).parent.parent / "test"))
from harness import PORT, STAFF_KEY, accepted_at, running_server, send_all, wait_for_tokens

TRIALS = 400  # for known addresses, and as many again for unknown ones
MIN_REPLY_TIME = 0.1

# All of a round's probes are sent before any falls due. One that came later would wake the server,
# and hide the effect.
PROBES = 180
PROBE_GAP = 0.0005

# This many replies in a row are compared, which is a few more than the work lasts for.
SPAN = 24

# `due` is when its first reply fell due, and `times` has each probe's reply time in ms.
Round = namedtuple("Round", "address due times")


def open_socket():
    client = socket.create_connection(("127.0.0.1", PORT))
    client.setsockopt(socket.IPPROTO_TCP, socket.TCP_NODELAY, 1)
    return client


def run_round(probes, asker, address):
    """It spins, since a sleep would blur the times."""
    began = time.perf_counter()
    sent_at = []
    for number, probe in enumerate(probes):
        while time.perf_counter() < began + number * PROBE_GAP:
            pass
        sent_at.append(time.perf_counter())
        probe.sendall(b"RESET\n")

    due = began + MIN_REPLY_TIME
    while time.perf_counter() < due:
        pass
    asker.sendall(f"RESET {address}\n".encode())

    times = []
    for probe, sent in zip(probes, sent_at):  # Replies leave in order.
        while not select.select([probe], [], [], 0)[0]:
            pass
        times.append((time.perf_counter() - sent) * 1000)
        assert probe.recv(100) == b"ERR malformed\n"

    assert asker.recv(100) == b"OK\n"
    time.sleep(random.uniform(0.02, 0.022))
    return Round(address, due, times)


def run_rounds(addresses):
    probes, asker = [open_socket() for _ in range(PROBES)], open_socket()
    return [run_round(probes, asker, address) for address in addresses]


def spans_at_lookups(rounds):
    """Returns the first replies after each RESET for an account, and after each for none."""
    return [
        [each.times[:SPAN] for each in rounds if each.address.startswith(kind)]
        for kind in ["known", "unknown"]
    ]


def spans_at_mails(rounds):
    """Returns the replies around each mail that was watched, and for each of those, the same
    replies of a round that had no mail.
    """
    watched, without_mail = [], []
    for each in rounds:
        middles = [round((at - each.due) / PROBE_GAP) for at in accepted_at.values()]
        firsts = [middle - SPAN // 2 for middle in middles if -SPAN < middle < PROBES + SPAN]
        watched += [(each, first) for first in firsts if 0 <= first <= PROBES - SPAN]
        if not firsts:
            without_mail.append(each)

    assert len(watched) >= TRIALS / 4, "too few mails were watched"
    controls = random.sample(without_mail, len(watched))
    return (
        [each.times[first : first + SPAN] for each, first in watched],
        [each.times[first : first + SPAN] for each, (_, first) in zip(controls, watched)],
    )


def compare(known_spans, unknown_spans, summarize):
    """Prints and returns the share of pairs in which the replies came sooner for an account."""
    known, unknown = list(map(summarize, known_spans)), list(map(summarize, unknown_spans))
    share = statistics.mean(a < b for a in known for b in unknown)
    gap = statistics.median(known) - statistics.median(unknown)
    print(f"  {summarize.__name__}: {gap:+.3f} ms if known, and sooner in {share:.0%} of pairs")
    return share


async def main():
    known = [f"known{number}@example.com" for number in range(TRIALS)]
    unknown = [f"unknown{number}@example.com" for number in range(TRIALS)]
    async with running_server():
        assert set(await send_all([f"ADD {address} {STAFF_KEY}" for address in known])) == {"OK"}
        # The rounds get their own process, so that the relay's work here can't delay them.
        with ProcessPoolExecutor(1) as pool:
            rounds = await asyncio.get_running_loop().run_in_executor(
                pool, run_rounds, random.sample(known + unknown, 2 * TRIALS)
            )
        for address in known:
            await wait_for_tokens(address, 1)
    assert len(accepted_at) == TRIALS

    shares = []
    for work, spans in [("lookups", spans_at_lookups(rounds)), ("mails", spans_at_mails(rounds))]:
        print(f"During {len(spans[0])} {work}:")
        for summarize in [min, max]:
            compare(*spans, summarize)
        shares.append(compare(*spans, statistics.mean))

    # With no leak, each share would be near 50%. What's left is in README.md.
    assert all(0.3 <= share <= 0.7 for share in shares)


if __name__ == "__main__":
    asyncio.run(asyncio.wait_for(main(), 400))
