"""Stands in for a server whose memory fills, but answers at once and saves nothing.

STAND_IN has its settings, as JSON:
- seconds: how long it runs, at most
- refusals: for each command, the share of its requests that are refused once memory is full
- leak: a command, a kind of address, and the share that's refused for that kind instead
- loses_mail: whether it mails only every other token
"""
import asyncio
import contextlib
import itertools
import json
import os
import random
import signal
import smtplib
import sys
from types import SimpleNamespace

CAPACITY = 8_000
ANSWERS = {"CONFIRM": "ERR bad_token", "LOGIN": "ERR bad_login"}

# What a staff command makes of each kind of address that it changes.
CHANGES = {
    "ADD": {"unknown": "known", "removed": "known"},
    "LOCK": {"known": "locked"},
    "UNLOCK": {"locked": "known"},
    "REMOVE": {"known": "removed", "locked": "removed"},
}

DEFAULTS = {"leak": None, "loses_mail": False}

settings = SimpleNamespace(**DEFAULTS | json.loads(os.environ["STAND_IN"]))
kinds = {}
losses = itertools.cycle([False, settings.loses_mail])


def mail_token(address):
    with contextlib.closing(smtplib.SMTP(os.environ["SMTP"], local_hostname="stand-in")) as relay:
        relay.docmd("RCPT", f"TO:<{address}>")
        relay.docmd("DATA")
        relay.send(f"Subject: Reset your password\r\n\r\nToken: {os.urandom(16).hex()}\r\n.\r\n")
        relay.getreply()


def is_refused(command, kind):
    share = settings.refusals.get(command, 0)
    if settings.leak and settings.leak[:2] == [command, kind]:
        share = settings.leak[2]
    return len(kinds) >= CAPACITY and random.random() < share


def answer(command, address):
    kind = kinds.get(address, "unknown")
    if is_refused(command, kind):
        return "ERR unavailable"
    if kind in CHANGES.get(command, {}):
        kinds[address] = CHANGES[command][kind]
    if command == "RESET" and kind == "known" and not next(losses):
        mail_token(address)
    return ANSWERS.get(command, "OK")


async def talk(reader, writer):
    while line := await reader.readline():
        command, address, *_ = line.decode().split()
        writer.write(f"{answer(command, address)}\n".encode())
    writer.close()


async def main():
    signal.signal(signal.SIGTERM, lambda *_: os._exit(0))
    host, port = sys.argv[-1].split(":")
    await asyncio.start_server(talk, host, port, backlog=1000)
    print("listening on", port, flush=True)
    await asyncio.sleep(settings.seconds)


asyncio.run(main())
