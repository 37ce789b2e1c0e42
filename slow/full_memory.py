#!/usr/bin/env python3
"""Adds accounts until the built server's memory is full, which a simulation can't do, and checks
that each command still treats an account, a locked one, a removed one and an unknown address
alike, and that tokens are still mailed. It takes a minute or two.
"""
import asyncio
import os
import random
import sys
import time
from pathlib import Path

sys.path.append(str(Path(__file__).parent.parent / "test"))
from full_server import REFUSED, add_round, assert_alike, long_address, new_addition, send_round
from harness import STAFF_KEY, connect, running_server, send_all, tokens

CLIENTS = 200
RESET_CLIENTS = 60  # Requests take memory too, and with more at once nearly every RESET is refused.
PROBES = 300  # for each command and kind of address
SECONDS_FOR_MAIL = 10

# The commands that make each kind of address.
KINDS = {"known": ["ADD"], "locked": ["ADD", "LOCK"], "removed": ["ADD", "REMOVE"], "unknown": []}

STAFF_COMMANDS = ["ADD", "LOCK", "UNLOCK", "REMOVE"]

# Each command's request, and its reply if it isn't refused.
REQUESTS = {
    **{command: (f"{command} {{}} {STAFF_KEY}", "OK") for command in STAFF_COMMANDS},
    "RESET": ("RESET {}", "OK"),
    "CONFIRM": ("CONFIRM {} guess a new password", "ERR bad_token"),
    "LOGIN": ("LOGIN {} guess", "ERR bad_login"),
}


async def make_addresses(kind, count):
    addresses = [long_address() for _ in range(count)]
    for command in KINDS[kind]:
        requests = [f"{command} {address} {STAFF_KEY}" for address in addresses]
        assert set(await send_all(requests)) == {"OK"}
    return addresses


async def make_sample():
    """Returns addresses of each kind, in a drawn order, with the kind of each."""
    pairs = [(address, kind) for kind in KINDS for address in await make_addresses(kind, PROBES)]
    random.shuffle(pairs)
    return dict(pairs)


async def add_until_full(clients):
    while (await add_round(clients)).count(REFUSED) < len(clients) / 2:
        pass


async def check_command(clients, command, sample):
    """Sends the command for each address while it keeps the server full. Returns the addresses
    that weren't refused.
    """
    template, answer = REQUESTS[command]
    requests, replies = [template.format(address) for address in sample], []
    for start in range(0, len(requests), len(clients)):
        await add_until_full(clients)
        replies += await send_round(clients, requests[start:start + len(clients)], answer)
    assert_alike(command, list(sample.values()), replies)
    return {address for address, reply in zip(sample, replies) if reply != REFUSED}


async def reset_while_full(clients, owners):
    """A server that can take no more accounts still resets their passwords. Returns the first owner
    whose RESET gets OK between two additions that are refused.
    """
    for owner in owners:
        await add_until_full(clients)
        requests = [new_addition(), f"RESET {owner}", new_addition()]
        if [await clients[0](request) for request in requests] == [REFUSED, "OK", REFUSED]:
            return owner
    raise AssertionError("no RESET got OK while ADD was refused")


async def check_resets(clients, owners, sample):
    owed = {await reset_while_full(clients, owners)}
    accepted = await check_command(clients, "RESET", sample)
    owed |= {address for address in accepted if sample[address] == "known"}

    deadline = time.monotonic() + SECONDS_FOR_MAIL
    while missing := owed - tokens.keys():
        assert time.monotonic() < deadline, f"tokens weren't mailed: {len(missing)} of {len(owed)}"
        await asyncio.sleep(0.05)


async def main():
    os.environ["STET_MEMORY"] = "48M"
    async with running_server():
        # A request that gets through may change its address, so none is used twice.
        samples = {command: await make_sample() for command in REQUESTS}
        owners = await make_addresses("known", 100)
        clients = [await connect() for _ in range(CLIENTS)]

        for command in STAFF_COMMANDS:
            await check_command(clients, command, samples[command])
        await check_resets(clients[:RESET_CLIENTS], owners, samples["RESET"])

        # The server remembers wrong passwords, which could take the room that RESET needs.
        for command in ["CONFIRM", "LOGIN"]:
            await check_command(clients, command, samples[command])


asyncio.run(asyncio.wait_for(main(), 300))
