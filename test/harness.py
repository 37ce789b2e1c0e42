"""Starts the built server beside a double of its mail relay, for the scripts in test/ and slow/.
PROGRAM has the server's path, and PORT and the next port are free.
"""
import asyncio
import contextlib
import os
import re
import time
from pathlib import Path
from types import SimpleNamespace

PORT = int(os.environ["PORT"])
STAFF_KEY = "0f1e2d3c4b5a69788796a5b4c3d2e1f0"

tokens = {}  # Each recipient's tokens, oldest first.
notices = {}  # The subjects of each recipient's notices, oldest first.
accepted_at = {}  # When each recipient's latest mail was accepted.

# A script changes these to change how the relay behaves.
trouble = SimpleNamespace(
    is_down=False,
    busy_reply=None,  # its reply to a recipient that begins with "busy"
    seconds_to_accept=0,
)


async def relay(reader, writer):
    # The server may hang up at any point, and that's how it withdraws a mail.
    with contextlib.suppress(asyncio.IncompleteReadError, ConnectionError):
        await take_mails(reader, writer)
    writer.close()


async def take_mails(reader, writer):
    """Plays the mail relay. It rejects tokens to spam@, with a reply that quotes the token, and
    defers every notice to an address that begins with "deferred".
    """
    if trouble.is_down:
        writer.write(b"421 4.3.2 Service not available\r\n")
        return
    writer.write(b"220 relay\r\n")
    while line := (await reader.readline()).decode():
        reply = "250 ok"
        if line.startswith("RCPT"):
            recipient = re.search("<(.*)>", line)[1]
            if recipient.startswith("busy") and trouble.busy_reply:
                reply = trouble.busy_reply
        elif line.startswith("DATA"):
            writer.write(b"354 go on\r\n")
            mail = (await reader.readuntil(b"\r\n.\r\n")).decode()
            if trouble.seconds_to_accept:
                await asyncio.sleep(trouble.seconds_to_accept)
            accepted_at[recipient] = time.perf_counter()
            subject = re.search("Subject: (.*)\r", mail)[1]
            if subject == "Reset your password":
                token = re.search("Token: ([0-9a-f]{32})", mail)[1]
                tokens.setdefault(recipient, []).append(token)
                if recipient.startswith("spam@"):
                    reply = f"550 5.7.1 {token} looks like spam"
            elif recipient.startswith("deferred"):
                reply = "451 4.7.1 try again later"
            else:
                notices.setdefault(recipient, []).append(subject)
        writer.write(f"{reply}\r\n".encode())


async def connect():
    """Returns a function that sends one request on a new connection, and returns its reply. Its
    `close` hangs up.
    """
    reader, writer = await asyncio.open_connection("127.0.0.1", PORT)

    async def send(request):
        writer.write(f"{request}\n".encode())
        return (await reader.readline()).decode().rstrip("\n")

    send.close = writer.close
    return send


async def send_all(requests, connections=200):
    """Shares the requests among that many new connections, and returns their replies in order."""
    replies, unsent = [None] * len(requests), enumerate(requests)

    async def run_client():
        send = await connect()
        for number, request in unsent:
            replies[number] = await send(request)
        send.close()

    await asyncio.gather(*(run_client() for _ in range(connections)))
    return replies


async def wait_for_tokens(address, count):
    while len(tokens.get(address, [])) < count:
        await asyncio.sleep(0.05)
    return tokens[address][count - 1]


async def wait_for_notices(address, count):
    while len(notices.get(address, [])) < count:
        await asyncio.sleep(0.05)
    return notices[address]


async def add_and_request_token(send, address):
    assert await send(f"ADD {address} {STAFF_KEY}") == "OK"
    assert await send(f"RESET {address}") == "OK"
    return await wait_for_tokens(address, 1)


async def start_server(log):
    settings = {
        "STAFF_KEYS": f"sam:{STAFF_KEY}",
        "SMTP": f"127.0.0.1:{PORT + 1}",
        "MAIL_FROM": "accounts@example.com",
    }
    server = await asyncio.create_subprocess_exec(
        os.environ["PROGRAM"], "--listen", f"127.0.0.1:{PORT}",
        env=os.environ | settings, stdout=asyncio.subprocess.PIPE, stderr=log,
    )
    assert (await server.stdout.readline()).startswith(b"listening on")
    return server


@contextlib.asynccontextmanager
async def running_server():
    """Runs the server in the current folder, and leaves its output there in "log" and "printed".
    Yields a function that kills it and starts it again.
    """
    async def restart():
        nonlocal server
        server.kill()
        await server.wait()
        server = await start_server(log)

    listener = await asyncio.start_server(relay, "127.0.0.1", PORT + 1, backlog=1000)
    log = open("log", "w")
    server = await start_server(log)
    try:
        yield restart
    finally:
        server.terminate()
        output, _ = await server.communicate()
        listener.close()
        log.close()
        Path("printed").write_bytes(output)
        print(Path("log").read_text())
    assert server.returncode == 0
