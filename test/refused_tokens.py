#!/usr/bin/env python3
"""Checks that the built server mails a token promptly, behind thousands that its relay won't take."""
import asyncio

from harness import STAFF_KEY, add_and_request_token, connect, running_server, send_all, trouble


async def check_behind(code, words):
    trouble.busy_reply = f"{code} {words}"
    busy = [f"busy{number}-{code}@example.com" for number in range(3000)]
    assert set(await send_all([f"ADD {address} {STAFF_KEY}" for address in busy])) == {"OK"}
    assert set(await send_all([f"RESET {address}" for address in busy])) == {"OK"}
    await asyncio.sleep(10)

    send, address = await connect(), f"ann-{code}@example.com"
    token = await asyncio.wait_for(add_and_request_token(send, address), 5)
    assert await send(f"CONFIRM {address} {token} a new password") == "OK"


async def main():
    async with running_server():
        await check_behind(450, "4.2.0 Mailbox busy")
        await check_behind(550, "5.1.1 No such user")


asyncio.run(asyncio.wait_for(main(), 120))
