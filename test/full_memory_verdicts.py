#!/usr/bin/env python3
"""Checks that slow/full_memory.py soon gives the right verdict, by running it on stand-ins for the
server. It must pass any whose refusals ignore the address, and fail any that shows an account,
loses mail or takes no RESET.
"""
import json
import os
import random
import subprocess
import sys
import time
from pathlib import Path

CHECK = Path(__file__).resolve().parent.parent / "slow" / "full_memory.py"
STAND_IN = Path(__file__).resolve().parent / "stand_in.py"
PROGRAM = Path.cwd() / "stand_in"
MAX_SECONDS = 45

STAFF_COMMANDS = ["ADD", "LOCK", "UNLOCK", "REMOVE"]
COMMANDS = [*STAFF_COMMANDS, "RESET", "CONFIRM", "LOGIN"]
KINDS = ["known", "locked", "removed", "unknown"]


def run_check(**settings):
    """Returns the last line of the check's complaint, or None if it passes."""
    print(settings, flush=True)
    environment = os.environ | {
        "PROGRAM": str(PROGRAM), "STAND_IN": json.dumps(settings | {"seconds": MAX_SECONDS}),
    }
    started = time.monotonic()
    check = subprocess.run([sys.executable, CHECK], env=environment, capture_output=True, text=True)
    assert time.monotonic() - started < MAX_SECONDS, "the check reached no verdict"
    return check.stderr.splitlines()[-1] if check.returncode else None


def assert_passes(**settings):
    complaint = run_check(**settings)
    assert complaint is None, complaint


def assert_fails(reason, **settings):
    complaint = run_check(**settings)
    assert complaint and complaint.startswith(f"AssertionError: {reason}"), complaint


def draw_refusals():
    """A full server refuses most additions, and any share of the rest, though it takes RESETs."""
    shares = {command: random.choice([0, random.random(), 1]) for command in COMMANDS}
    return shares | {"ADD": random.uniform(0.9, 1), "RESET": random.uniform(0, 0.4)}


def check_chance_refusal_of_resets():
    assert_passes(refusals=dict.fromkeys(STAFF_COMMANDS, 1) | {"RESET": 0.5})


def check_trickle_of_additions():
    assert_passes(refusals=dict.fromkeys(STAFF_COMMANDS, 0.95))


def check_drawn_sound_servers():
    for _ in range(3):
        assert_passes(refusals=draw_refusals())


def check_drawn_leaks():
    """One kind of address is refused more or less often than the rest, so that no single reply
    need show it.
    """
    for command in COMMANDS:
        refusals = draw_refusals()
        share = refusals[command] + (0.4 if refusals[command] < 0.5 else -0.4)
        leak = [command, random.choice(KINDS), share]
        assert_fails(f"{command} shows", refusals=refusals, leak=leak)


def check_lost_mail():
    assert_fails("tokens weren't mailed", refusals=draw_refusals(), loses_mail=True)


def check_refusal_of_every_reset():
    assert_fails("no RESET got OK", refusals=draw_refusals() | {"RESET": 1})


PROGRAM.write_text(f"#!{sys.executable}\n{STAND_IN.read_text()}")
PROGRAM.chmod(0o755)

check_chance_refusal_of_resets()
check_trickle_of_additions()
check_drawn_sound_servers()
check_drawn_leaks()
check_lost_mail()
check_refusal_of_every_reset()
