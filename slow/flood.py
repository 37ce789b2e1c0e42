#!/usr/bin/env python3
"""Floods the built server until its queue of 100,000 reset requests is full, and checks that all
addresses are refused alike, that no accepted request is lost, and that the server recovers.

The flood has to outrun the server, which takes from half a minute to far longer, depending on the
machine and its disk. So the gate has a scene instead, in src/scenes/requests.tests.
"""
import asyncio
import random
import resource
import sys
from collections import Counter
from pathlib import Path

sys.path.append(str(Path(__file__).parent.parent / "test"))
from harness import STAFF_KEY, connect, running_server, tokens, wait_for_tokens

FLOODERS = 3000
PROBES = 300  # of each kind of address
KINDS = ["known", "throttled", "unknown"]


def address_of(kind, number):
    return f"{kind}{number}@example.com"


async def add_accounts(number):
    send = await connect()
    for kind in ["known", "throttled"]:
        assert await send(f"ADD {address_of(kind, number)} {STAFF_KEY}") == "OK"
    for _ in range(3):
        assert await send(f"RESET {address_of('throttled', number)}") == "OK"
    await wait_for_tokens(address_of("throttled", number), 3)


async def probe_during_flood():
    """Returns the reply that each address got while the queue was full."""
    is_full, is_over = asyncio.Event(), asyncio.Event()

    async def flood(send):
        while not is_over.is_set():
            reply = await send("RESET flood@example.com")
            assert reply in ["OK", "ERR unavailable"], reply
            if reply != "OK" and "too many reset requests" in Path("log").read_text():
                is_full.set()

    async def probe(kind, number):
        send = await connect()
        await is_full.wait()
        await asyncio.sleep(random.uniform(1, 5))
        return (kind, number), await send(f"RESET {address_of(kind, number)}")

    async def probe_all():
        replies = await asyncio.gather(*(probe(kind, n) for kind in KINDS for n in range(PROBES)))
        is_over.set()
        return dict(replies)

    flooders = [await connect() for _ in range(FLOODERS)]
    replies, *_ = await asyncio.gather(probe_all(), *map(flood, flooders))
    return replies


async def main():
    _, most_files = resource.getrlimit(resource.RLIMIT_NOFILE)
    resource.setrlimit(resource.RLIMIT_NOFILE, (most_files, most_files))
    async with running_server():
        await asyncio.gather(*map(add_accounts, range(PROBES)))
        replies = await probe_during_flood()

        # The queue keeps draining, so some of each kind get in. Chance alone parts the counts of
        # refusals by about 12, and this allows five times that.
        assert set(replies.values()) <= {"OK", "ERR unavailable"}
        refusals = Counter(kind for (kind, _), reply in replies.items() if reply != "OK")
        print(f"refused, of {PROBES} each: {dict(refusals)}")
        assert len(refusals) == len(KINDS) and max(refusals.values()) - min(refusals.values()) <= 60

        for number in range(PROBES):
            if replies["known", number] == "OK":
                await wait_for_tokens(address_of("known", number), 1)

        send, address = await connect(), "latecomer@example.com"
        assert await send(f"ADD {address} {STAFF_KEY}") == "OK"
        assert await send(f"RESET {address}") == "OK"
        token = await wait_for_tokens(address, 1)
        assert await send(f"CONFIRM {address} {token} a new password") == "OK"

    assert not any(address.startswith(("unknown", "flood")) for address in tokens)
    assert all(len(sent) <= 3 for sent in tokens.values())


asyncio.run(asyncio.wait_for(main(), 300))
