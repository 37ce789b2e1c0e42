"""Helps scripts to fill a server's memory, and to judge its replies.

A full server never settles. The memory that it counts rises and falls, so some requests get through
now and then, and others are refused by chance. A script can't wait for the last OK, nor tell
anything from one reply. It has to compare many, for kinds of address that come in a drawn order.
"""
import asyncio
import math
import os

from harness import STAFF_KEY

REFUSED = "ERR unavailable"

# A run makes under 100 comparisons, so chance fails fewer than one run in 100,000.
TOO_UNLIKELY = 1e-7


def long_address():
    local_part, *labels = (os.urandom(30).hex() for _ in range(4))
    return f"{local_part}@{'.'.join(labels)}.com"


def new_addition():
    return f"ADD {long_address()} {STAFF_KEY}"


async def send_round(clients, requests, answer="OK"):
    """Sends the requests at once, each by its own client. Each must get that answer or a refusal."""
    replies = await asyncio.gather(
        *(send(request) for send, request in zip(clients, requests)), return_exceptions=True
    )
    for request, reply in zip(requests, replies, strict=True):
        assert reply in [answer, REFUSED], f"{request.split()[0]} got {reply!r}"
    return replies


async def add_round(clients):
    return await send_round(clients, [new_addition() for _ in clients])


def log_of_ways(count, chosen):
    return math.lgamma(count + 1) - math.lgamma(chosen + 1) - math.lgamma(count - chosen + 1)


def chance_of_at_least(hits, draws, all_hits, total):
    """The chance of that many hits in so many blind draws from the total (Fisher's exact test)."""
    return sum(
        math.exp(
            log_of_ways(all_hits, count)
            + log_of_ways(total - all_hits, draws - count)
            - log_of_ways(total, draws)
        )
        for count in range(hits, min(draws, all_hits) + 1)
    )


def assert_alike(command, kinds, replies):
    """Fails if a kind of address got some reply more often than chance explains. The two lists
    match, and the kinds' order must have been drawn.
    """
    for kind in sorted(set(kinds)):
        own = [reply for other, reply in zip(kinds, replies, strict=True) if other == kind]
        print(f"{command} was refused for {own.count(REFUSED)} of {len(own)} {kind} addresses")
        for reply in sorted(set(own)):
            hits, all_hits = own.count(reply), replies.count(reply)
            assert chance_of_at_least(hits, len(own), all_hits, len(replies)) > TOO_UNLIKELY, (
                f"{command} shows the kind of address: it got {reply} for {hits} of {len(own)}"
                f" that are {kind}, and for {all_hits - hits} of {len(replies) - len(own)} others"
            )
