#!/usr/bin/env python3
"""Sends the built server, with little memory, a great many RESETs while its relay is down. Checks
that all which got OK are then mailed, and that the server works as before. It takes 15 minutes.
"""
import asyncio
import contextlib
import os
import sys
import tempfile
from pathlib import Path

sys.path.append(str(Path(__file__).parent.parent / "test"))
from harness import (
    STAFF_KEY, add_and_request_token, connect, running_server, send_all, tokens, trouble,
    wait_for_tokens,
)

ACCOUNTS = 40_000
RESETS_EACH = 3


async def wait_for_all_mail(addresses):
    for address in addresses:
        await wait_for_tokens(address, 1)

    # An account that has had one token may be owed more.
    seen = None
    while seen != (seen := sum(map(len, tokens.values()))):
        await asyncio.sleep(10)


async def check_backlog(memory, may_refuse, is_restarted=False):
    os.environ["STET_MEMORY"] = memory
    customers = [f"customer{number}@example.com" for number in range(ACCOUNTS)]
    async with running_server() as restart:
        additions = [f"ADD {address} {STAFF_KEY}" for address in customers + ["bo@example.com"]]
        assert set(await send_all(additions, connections=600)) == {"OK"}

        trouble.is_down = True
        asked = customers * RESETS_EACH
        replies = await send_all([f"RESET {address}" for address in asked])
        owed = {address for address, reply in zip(asked, replies) if reply == "OK"}
        print(f"{replies.count('OK')} of {len(replies)} got OK, for {len(owed)} accounts")
        assert set(replies) <= ({"OK", "ERR unavailable"} if may_refuse else {"OK"})
        assert len(owed) >= 10_000

        await asyncio.sleep(60)
        if is_restarted:
            await restart()
        trouble.is_down = False
        await asyncio.wait_for(wait_for_all_mail(owed), 15 * 60)
        assert all(len(sent) <= 3 for sent in tokens.values())

        # Only a good token gets this reply, and it takes no hashing.
        tries = [f"CONFIRM {address} {tokens[address][-1]} short" for address in owed]
        assert set(await send_all(tries, connections=600)) == {"ERR bad_password"}

        send = await connect()
        token = await asyncio.wait_for(add_and_request_token(send, "ann@example.com"), 5)
        confirmation = f"CONFIRM ann@example.com {token} a new password"
        reply = await send(confirmation)
        print(f"With {memory}, Ann's first CONFIRM got {reply}")
        assert await send(f"LOCK bo@example.com {STAFF_KEY}") == "OK"

        # There may be no memory left for a hash, but that mustn't cost Ann her token.
        if may_refuse and reply == "ERR unavailable":
            await restart()
            [reply] = await send_all([confirmation], connections=1)
        assert reply == "OK", reply


async def main():
    for case in [
        dict(memory="48M", may_refuse=True),
        dict(memory="48M", may_refuse=True, is_restarted=True),
        dict(memory="128M", may_refuse=False),
    ]:
        tokens.clear()
        with tempfile.TemporaryDirectory(dir=Path.cwd()) as folder, contextlib.chdir(folder):
            await check_backlog(**case)


asyncio.run(asyncio.wait_for(main(), 3600))
