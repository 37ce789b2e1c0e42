#!/usr/bin/env python3
"""Measures whether the time of someone's own token shows that another address has an account.

Each try sends RESET, 1 ms apart, for a crowd of known accounts, a target and the asker's own
account, all fresh. It takes about half an hour, or pass one crowd and the relay's time in ms.
"""
import asyncio
import random
import statistics
import sys
import time
from pathlib import Path

sys.path.append(str(Path(__file__).parent.parent / "test"))
from harness import (
    STAFF_KEY, accepted_at, connect, running_server, send_all, trouble, wait_for_tokens,
)

TRIES = 100  # with a target that has an account, and as many again with one that doesn't
CASES = [(crowd, relay_ms) for relay_ms in [50, 200] for crowd in [7, 8, 31, 50]]


async def time_own_token(clients, prefix, has_account):
    *crowd, target, own = addresses = [f"{prefix}-{n}@example.com" for n in range(len(clients))]
    accounts = crowd + [own] + [target] * has_account
    additions = [f"ADD {address} {STAFF_KEY}" for address in accounts]
    assert set(await send_all(additions, connections=len(clients))) == {"OK"}

    requests = []
    for send, address in zip(clients, addresses):
        asked_at = time.perf_counter()
        requests.append(asyncio.create_task(send(f"RESET {address}")))
        await asyncio.sleep(0.001)
    assert set(await asyncio.gather(*requests)) == {"OK"}
    for address in accounts:
        await wait_for_tokens(address, 1)
    return accepted_at[own] - asked_at


async def measure(crowd, relay_ms):
    """Returns the share of pairs in which the token was later if the target had an account."""
    trouble.seconds_to_accept = relay_ms / 1000
    clients = [await connect() for _ in range(crowd + 2)]
    times = {True: [], False: []}
    for number, has_account in enumerate(random.sample([True, False] * TRIES, 2 * TRIES)):
        prefix = f"try{crowd}-{relay_ms}-{number}"
        times[has_account].append(await time_own_token(clients, prefix, has_account))

    share = sum((a > b) + (a == b) / 2 for a in times[True] for b in times[False]) / TRIES**2
    medians = " and ".join(f"{statistics.median(each) * 1000:.0f}" for each in times.values())
    print(f"{crowd} accounts, {relay_ms} ms: later in {share:.0%}, medians {medians} ms", flush=True)
    return share


async def main():
    cases = [tuple(map(int, sys.argv[1:]))] if sys.argv[1:] else CASES
    async with running_server():
        for case in cases:
            assert 0.35 <= await measure(*case) <= 0.65


asyncio.run(asyncio.wait_for(main(), 3600))
