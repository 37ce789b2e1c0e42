#!/usr/bin/env python3
"""Checks that slow/full_memory.py soon gives the right verdict, by running it on stand-ins for the
server.
"""
import json
import os
import subprocess
import sys
import time
from pathlib import Path

CHECK = Path(__file__).resolve().parent.parent / "slow" / "full_memory.py"
STAND_IN = Path(__file__).resolve().parent / "helpers" / "stand_in.py"
MAX_SECONDS = 45

STAFF_COMMANDS = ["ADD", "LOCK", "UNLOCK", "REMOVE"]


def run_check(**settings):
    """Returns the last line of the check's complaint, or None if it passes."""
    print(settings, flush=True)
    environment = os.environ | {
        "PROGRAM": str(STAND_IN), "STAND_IN": json.dumps(settings | {"seconds": MAX_SECONDS}),
    }
    started = time.monotonic()
    check = subprocess.run([sys.executable, CHECK], env=environment, capture_output=True, text=True)
    assert time.monotonic() - started < MAX_SECONDS, "the check reached no verdict"
    return check.stderr.splitlines()[-1] if check.returncode else None


def assert_passes(**settings):
    complaint = run_check(**settings)
    assert complaint is None, complaint


def check_chance_refusal_of_resets():
    assert_passes(refusals=dict.fromkeys(STAFF_COMMANDS, 1) | {"RESET": 0.5})


def check_trickle_of_additions():
    assert_passes(refusals=dict.fromkeys(STAFF_COMMANDS, 0.95))


check_chance_refusal_of_resets()
check_trickle_of_additions()
