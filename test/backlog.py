#!/usr/bin/env python3
"""Whatever is asked of the built server while its relay is down, and until its memory can take no
more, it mails all that it owes once the relay is well. A simulation has no limit on memory.

Each run draws the addresses' lengths and the mix of requests. Set SEED to repeat one.
"""
import asyncio
import os
import random
from collections import Counter

from harness import (
    STAFF_KEY, running_server, send_all, tokens, trouble, wait_for_notices, wait_for_tokens,
)

ACCOUNTS = 28_000
BATCH = 4_000
CONNECTIONS = 200


def draw_address(number):
    """Long addresses fill memory in fewer requests."""
    labels = ["d" * random.randint(40, 60) for _ in range(3)]
    return f"customer{number}@{'.'.join(labels)}.com"


async def fill_memory(addresses):
    """Sends RESETs and LOCKs until most RESETs are refused, and returns how many of each got OK."""
    lockable = addresses[: int(ACCOUNTS * random.uniform(0, 0.3))]
    unlocked = addresses[len(lockable) :]
    accepted = Counter()
    while True:
        asked = [("RESET", address) for address in random.choices(unlocked, k=BATCH)]
        asked += [("LOCK", address) for address in random.choices(lockable, k=len(lockable) // 5)]
        random.shuffle(asked)
        requests = [f"{c} {address}" + (f" {STAFF_KEY}" if c == "LOCK" else "") for c, address in asked]
        replies = await send_all(requests, CONNECTIONS)
        assert set(replies) <= {"OK", "ERR unavailable"}, set(replies)
        taken = [request for request, reply in zip(asked, replies) if reply == "OK"]
        accepted.update(taken)
        if sum(command == "RESET" for command, _ in taken) < BATCH / 10:
            return accepted


async def main():
    seed = int(os.environ.get("SEED", random.randrange(1 << 32)))
    print(f"SEED={seed}", flush=True)
    random.seed(seed)
    os.environ["STET_MEMORY"] = "48M"
    addresses = [draw_address(number) for number in range(ACCOUNTS)]
    async with running_server():
        additions = [f"ADD {address} {STAFF_KEY}" for address in addresses]
        assert set(await send_all(additions, connections=400)) == {"OK"}

        trouble.is_down = True
        accepted = await fill_memory(addresses)
        print(f"{accepted.total()} requests got OK", flush=True)
        assert accepted.total() >= BATCH

        trouble.is_down = False
        for (command, address), count in accepted.items():
            if command == "RESET":
                await wait_for_tokens(address, min(count, 3))
            else:
                await wait_for_notices(address, 1)

    assert all(len(sent) <= 3 for sent in tokens.values())


asyncio.run(asyncio.wait_for(main(), 180))
