#!/usr/bin/env python3
"""Runs the built server, for what a simulation can't show: real sockets, real password hashes, the
longest lines and many clients. PROGRAM has the server's path, and PORT and the next port are free.
"""
import asyncio
import os
import re
from pathlib import Path

PORT = int(os.environ["PORT"])
STAFF_KEY = "0f1e2d3c4b5a69788796a5b4c3d2e1f0"
MAX_LINE_SIZE = 4096
CLIENTS = 300

tokens = {}  # Each recipient's tokens, oldest first.


async def relay(reader, writer):
    """Plays the mail relay. It rejects mail to spam@, with a reply that quotes the token."""
    writer.write(b"220 relay\r\n")
    while line := (await reader.readline()).decode():
        reply = "250 ok"
        if line.startswith("RCPT"):
            recipient = re.search("<(.*)>", line)[1]
        elif line.startswith("DATA"):
            writer.write(b"354 go on\r\n")
            try:
                mail = (await reader.readuntil(b"\r\n.\r\n")).decode()
            except (asyncio.IncompleteReadError, ConnectionError):
                break  # The server withdrew the mail.
            token = re.search("Token: ([0-9a-f]{32})", mail)[1]
            tokens.setdefault(recipient, []).append(token)
            if recipient.startswith("spam@"):
                reply = f"550 5.7.1 {token} looks like spam"
        writer.write(f"{reply}\r\n".encode())
    writer.close()


async def connect():
    """Returns a function that sends one request on a new connection, and returns its reply."""
    reader, writer = await asyncio.open_connection("127.0.0.1", PORT)

    async def send(request):
        writer.write(f"{request}\n".encode())
        return (await reader.readline()).decode().rstrip("\n")

    return send


async def wait_for_tokens(address, count):
    while len(tokens.get(address, [])) < count:
        await asyncio.sleep(0.05)
    return tokens[address][count - 1]


async def add_and_request_token(send, address):
    assert await send(f"ADD {address} {STAFF_KEY}") == "OK"
    assert await send(f"RESET {address}") == "OK"
    return await wait_for_tokens(address, 1)


async def check_longest_lines():
    send = await connect()
    address = "a" * 64 + "@" + ("b" * 61 + ".") * 3 + "com"
    command = f"CONFIRM {address} {await add_and_request_token(send, address)} "
    password = "p" * (MAX_LINE_SIZE - len(command))
    assert await send(command + password) == "OK"
    assert await send(command + password) == "ERR bad_token"
    assert await send(f"LOGIN {address} {password}") == "OK"
    assert await send(f"LOGIN {address} {password[:-1]}q") == "ERR bad_login"
    assert await send(command + password + "p") == ""


async def check_race_for_one_token():
    token = await add_and_request_token(await connect(), "ann@example.com")
    clients = [await connect() for _ in range(4)]
    replies = await asyncio.gather(
        *(send(f"CONFIRM ann@example.com {token} password of {i}") for i, send in enumerate(clients))
    )
    assert sorted(replies) == ["ERR bad_token"] * 3 + ["OK"], replies


async def check_many_clients():
    async def run_client(number):
        send = await connect()
        address = f"user{number}@example.com"
        await add_and_request_token(send, address)
        for other in [address, f"nobody{number}@example.com"] * 4:
            assert await send(f"RESET {other}") == "OK"
        await wait_for_tokens(address, 3)

    await asyncio.gather(*(run_client(number) for number in range(CLIENTS)))


async def main():
    await asyncio.start_server(relay, "127.0.0.1", PORT + 1)
    settings = {
        "STAFF_KEYS": f"sam:{STAFF_KEY}",
        "SMTP": f"127.0.0.1:{PORT + 1}",
        "MAIL_FROM": "accounts@example.com",
    }
    with open("log", "w") as log:
        server = await asyncio.create_subprocess_exec(
            os.environ["PROGRAM"], "--listen", f"127.0.0.1:{PORT}",
            env=os.environ | settings, stdout=asyncio.subprocess.PIPE, stderr=log,
        )
    try:
        assert (await server.stdout.readline()).startswith(b"listening on")
        await add_and_request_token(await connect(), "spam@example.com")
        await check_longest_lines()
        await check_race_for_one_token()
        await check_many_clients()
    finally:
        server.terminate()
        output, _ = await server.communicate()
        print(open("log").read())
    assert server.returncode == 0

    assert not any(address.startswith("nobody") for address in tokens)
    assert all(len(sent) <= 3 for sent in tokens.values())
    written = output + b"".join(path.read_bytes() for path in Path().rglob("*") if path.is_file())
    assert not any(token.encode() in written for sent in tokens.values() for token in sent)


asyncio.run(asyncio.wait_for(main(), 120))
