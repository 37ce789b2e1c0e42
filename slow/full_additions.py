#!/usr/bin/env python3
"""Fills the built server's memory, and goes on sending ADD. Checks that the few which get through
are as often for an account as for a new address. It takes two minutes.
"""
import asyncio
import os
import random
import sys
import time
from pathlib import Path

sys.path.append(str(Path(__file__).parent.parent / "test"))
from full_server import assert_alike, long_address, send_round
from harness import STAFF_KEY, connect, running_server

CLIENTS = 300
SECONDS = 90


async def add(clients, addresses):
    return await send_round(clients, [f"ADD {address} {STAFF_KEY}" for address in addresses])


async def add_until_round_is_refused(clients):
    """Returns the addresses that were added."""
    added = []
    while True:
        addresses = [long_address() for _ in clients]
        replies = await add(clients, addresses)
        if "OK" not in replies:
            return added
        added += [address for address, reply in zip(addresses, replies) if reply == "OK"]


async def main():
    os.environ["STET_MEMORY"] = "48M"
    async with running_server():
        clients = [await connect() for _ in range(CLIENTS)]
        known = await add_until_round_is_refused(clients)

        kinds, replies, end = [], [], time.monotonic() + SECONDS
        while time.monotonic() < end:
            drawn = random.choices(["known", "new"], k=CLIENTS)
            addresses = [random.choice(known) if kind == "known" else long_address() for kind in drawn]
            kinds += drawn
            replies += await add(clients, addresses)
        assert_alike("ADD", kinds, replies)


asyncio.run(asyncio.wait_for(main(), 300))
