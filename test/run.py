#!/usr/bin/env python3
"""Runs the built server, for what a simulation can't show: real sockets, real password hashes, the
longest lines and many clients.
"""
import asyncio
from pathlib import Path

from harness import (
    STAFF_KEY, add_and_request_token, connect, running_server, tokens, wait_for_notices,
    wait_for_tokens,
)

MAX_LINE_SIZE = 4096
CLIENTS = 300
CHANGED, LOCKED, UNLOCKED = (
    f"Your {words}" for words in ["password was changed", "account was locked", "account was unlocked"]
)


async def check_longest_lines():
    send = await connect()
    address = "a" * 64 + "@" + ("b" * 61 + ".") * 3 + "com"
    command = f"CONFIRM {address} {await add_and_request_token(send, address)} "
    password = "p" * (MAX_LINE_SIZE - len(command))
    assert await send(command + password) == "OK"
    assert await send(command + password) == "ERR bad_token"
    assert await send(f"LOGIN {address} {password}") == "OK"
    assert await send(f"LOGIN {address} {password[:-1]}q") == "ERR bad_login"
    assert await send(command + password + "p") == ""

    for staff_command in ["LOCK", "UNLOCK", "REMOVE"]:
        send, start = await connect(), f"{staff_command} {address} "
        assert await send(start + STAFF_KEY) == "OK"
        assert f' {staff_command} "{address}" by sam\n' in Path("log").read_text()
        assert await send(start.ljust(MAX_LINE_SIZE, "k")) == "ERR denied"
    assert await wait_for_notices(address, 3) == [CHANGED, LOCKED, UNLOCKED]


async def check_race_for_one_token():
    token = await add_and_request_token(await connect(), "ann@example.com")
    clients = [await connect() for _ in range(4)]
    replies = await asyncio.gather(
        *(send(f"CONFIRM ann@example.com {token} password of {i}") for i, send in enumerate(clients))
    )
    assert sorted(replies) == ["ERR bad_token"] * 3 + ["OK"], replies


async def check_many_clients():
    async def run_client(number):
        send = await connect()
        address = f"user{number}@example.com"
        await add_and_request_token(send, address)
        for other in [address, f"nobody{number}@example.com"] * 4:
            assert await send(f"RESET {other}") == "OK"
        await wait_for_tokens(address, 3)

    await asyncio.gather(*(run_client(number) for number in range(CLIENTS)))


async def check_many_removals():
    async def run_client(number):
        send, address = await connect(), f"leaver{number}@example.com"
        token = await add_and_request_token(send, address)
        for command in ["REMOVE", "ADD"]:
            assert await send(f"{command} {address} {STAFF_KEY}") == "OK"
            assert await send(f"CONFIRM {address} {token} a new password") == "ERR bad_token"
        assert await send(f"RESET {address}") == "OK"
        await wait_for_tokens(address, 2)

    await asyncio.gather(*(run_client(number) for number in range(CLIENTS)))


async def check_deferred_notices():
    async def lock_and_unlock(address):
        send = await connect()
        for command in ["ADD", "LOCK", "UNLOCK"]:
            assert await send(f"{command} {address} {STAFF_KEY}") == "OK"

    await asyncio.gather(*(lock_and_unlock(f"deferred{n}@example.com") for n in range(CLIENTS)))

    # A deferred notice waits five minutes, so anything that waited for it would time this out.
    send, address = await connect(), "deferred0@example.com"
    assert await send(f"RESET {address}") == "OK"
    assert await send(f"CONFIRM {address} {await wait_for_tokens(address, 1)} a new password") == "OK"

    others = [f"other{n}@example.com" for n in range(CLIENTS)]
    await asyncio.gather(*map(lock_and_unlock, others))
    for other in others:
        assert await wait_for_notices(other, 2) == [LOCKED, UNLOCKED]


async def main():
    async with running_server():
        await add_and_request_token(await connect(), "spam@example.com")
        await check_longest_lines()
        await check_race_for_one_token()
        await check_many_clients()
        await check_many_removals()
        await check_deferred_notices()

    assert not any(address.startswith("nobody") for address in tokens)
    assert all(len(sent) <= 3 for sent in tokens.values())
    written = b"".join(path.read_bytes() for path in Path().rglob("*") if path.is_file())
    assert not any(token.encode() in written for sent in tokens.values() for token in sent)
    assert STAFF_KEY.encode() not in written


asyncio.run(asyncio.wait_for(main(), 120))
