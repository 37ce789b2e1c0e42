#!/usr/bin/env python3
"""Sends the built server, with little memory, a great many RESETs while its relay is down. Checks
that all which got OK are then mailed, and that the server works as before. It takes ten minutes.
"""
import asyncio
import contextlib
import os
import sys
import tempfile
from pathlib import Path

sys.path.append(str(Path(__file__).parent.parent / "test"))
from harness import (
    STAFF_KEY, add_and_request_token, connect, running_server, send_all, tokens, trouble,
    wait_for_tokens,
)


async def wait_for_all_mail(addresses):
    for address in addresses:
        await wait_for_tokens(address, 1)

    # An account that has had one token may be owed more.
    seen = None
    while seen != (seen := sum(map(len, tokens.values()))):
        await asyncio.sleep(10)


async def check_backlog(accounts, rounds, is_restarted=False):
    customers = [f"customer{number}@example.com" for number in range(accounts)]
    async with running_server() as restart:
        additions = [f"ADD {address} {STAFF_KEY}" for address in customers + ["bo@example.com"]]
        assert set(await send_all(additions, connections=600)) == {"OK"}

        trouble.is_down = True
        replies = await send_all([f"RESET {address}" for address in customers * rounds])
        assert set(replies) <= {"OK", "ERR unavailable"}
        owed = {address for address, reply in zip(customers * rounds, replies) if reply == "OK"}
        print(f"{replies.count('OK')} of {len(replies)} got OK, for {len(owed)} accounts")
        assert len(owed) >= 10_000

        await asyncio.sleep(60)
        if is_restarted:
            await restart()
        trouble.is_down = False
        await asyncio.wait_for(wait_for_all_mail(owed), 15 * 60)
        assert all(len(sent) <= 3 for sent in tokens.values())

        # Only a good token gets this reply, and it takes no hashing.
        tries = [f"CONFIRM {address} {tokens[address][-1]} short" for address in owed]
        assert set(await send_all(tries, connections=600)) == {"ERR bad_password"}

        send = await connect()
        token = await asyncio.wait_for(add_and_request_token(send, "ann@example.com"), 5)
        assert await send(f"CONFIRM ann@example.com {token} a new password") == "OK"
        assert await send(f"LOCK bo@example.com {STAFF_KEY}") == "OK"


async def main():
    os.environ["STET_MEMORY"] = "48M"
    for case in [(40_000, 3), (40_000, 3, True)]:
        tokens.clear()
        with tempfile.TemporaryDirectory(dir=Path.cwd()) as folder, contextlib.chdir(folder):
            await check_backlog(*case)


asyncio.run(asyncio.wait_for(main(), 3600))
