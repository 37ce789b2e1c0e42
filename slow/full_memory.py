#!/usr/bin/env python3
"""Adds accounts until the built server's memory is full, which a simulation can't do, and checks
that each command still treats an account, a locked one, a removed one and an unknown address
alike. It takes a minute or two.
"""
import asyncio
import os
import sys
from pathlib import Path

sys.path.append(str(Path(__file__).parent.parent / "test"))
from harness import STAFF_KEY, connect, running_server, wait_for_tokens

CLIENTS = [300, 100, 30, 10, 1]
REQUESTS = [
    *(f"{command} {{}} {STAFF_KEY}" for command in ["ADD", "LOCK", "UNLOCK", "REMOVE"]),
    "RESET {}",
    "CONFIRM {} guess a new password",
    "LOGIN {} guess",
]


def long_address():
    local_part, *labels = (os.urandom(30).hex() for _ in range(4))
    return f"{local_part}@{'.'.join(labels)}.com"


async def add_until_full():
    """Fills it with fewer and fewer clients, since their requests take some of the memory too."""
    for count in CLIENTS:
        clients, refused_rounds = [await connect() for _ in range(count)], 0
        while refused_rounds < 10:
            replies = await asyncio.gather(
                *(send(f"ADD {long_address()} {STAFF_KEY}") for send in clients)
            )
            assert set(replies) <= {"OK", "ERR unavailable"}, replies
            refused_rounds = 0 if "OK" in replies else refused_rounds + 1


async def main():
    os.environ["STET_MEMORY"] = "48M"
    async with running_server():
        send = await connect()
        known, locked, removed = long_address(), long_address(), long_address()
        for request in [
            f"ADD {known}", f"ADD {locked}", f"LOCK {locked}", f"ADD {removed}", f"REMOVE {removed}",
        ]:
            assert await send(f"{request} {STAFF_KEY}") == "OK"
        await add_until_full()

        # A server that can take no more accounts still resets their passwords.
        assert await send(f"RESET {known}") == "OK"
        await wait_for_tokens(known, 1)

        for request in REQUESTS:
            addresses = [known, locked, removed, long_address()]
            replies = [await send(request.format(address)) for address in addresses]
            assert len(set(replies)) == 1, (request, replies)


asyncio.run(asyncio.wait_for(main(), 300))
