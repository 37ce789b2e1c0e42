#!/usr/bin/env python3
"""Adds accounts until the built server's memory is full, which a simulation can't do, and checks
that each command still treats an account and an unknown address alike. It takes a minute or two.
"""
import asyncio
import os
import sys
from pathlib import Path

sys.path.append(str(Path(__file__).parent.parent / "test"))
from harness import STAFF_KEY, connect, running_server

CLIENTS = [300, 100, 30, 10, 1]
REQUESTS = [f"ADD {{}} {STAFF_KEY}", "RESET {}", "CONFIRM {} guess a new password", "LOGIN {} guess"]


def long_address():
    local_part, *labels = (os.urandom(30).hex() for _ in range(4))
    return f"{local_part}@{'.'.join(labels)}.com"


async def add_until_full():
    """Fills it with fewer and fewer clients, since their requests take some of the memory too."""
    for count in CLIENTS:
        clients, refused_rounds = [await connect() for _ in range(count)], 0
        while refused_rounds < 10:
            replies = await asyncio.gather(
                *(send(f"ADD {long_address()} {STAFF_KEY}") for send in clients)
            )
            assert set(replies) <= {"OK", "ERR unavailable"}, replies
            refused_rounds = 0 if "OK" in replies else refused_rounds + 1


async def main():
    os.environ["STET_MEMORY"] = "48M"
    async with running_server():
        send, known = await connect(), long_address()
        assert await send(f"ADD {known} {STAFF_KEY}") == "OK"
        await add_until_full()

        for request in REQUESTS:
            replies = [await send(request.format(address)) for address in [known, long_address()]]
            assert replies[0] == replies[1], (request, replies)


asyncio.run(asyncio.wait_for(main(), 300))
