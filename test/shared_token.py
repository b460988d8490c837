#!/usr/bin/env python3
"""The built server refuses to start, and makes no data folder, if two roles share a token."""
import itertools
import os
import subprocess

SETTINGS = ["FEED_TOKENS", "ANALYST_TOKENS", "MANAGER_TOKENS"]
SHARED = "token-that-two-roles-have"

for pair in itertools.combinations(SETTINGS, 2):
    tokens = {setting: f"own{n}:token-of-just-role-{n}" for n, setting in enumerate(SETTINGS)}
    for n, setting in enumerate(pair):
        tokens[setting] += f",other{n}:{SHARED}"

    env = os.environ | tokens | {"DATA": "data"}
    ended = subprocess.run([os.environ["PROGRAM"]], env=env, capture_output=True, text=True, timeout=30)
    message = ended.stdout + ended.stderr
    assert ended.returncode == 2, (ended.returncode, message)
    assert tuple(setting for setting in SETTINGS if setting in message) == pair, message
    assert SHARED not in message, message
    assert not os.path.exists("data"), "it made its data folder"
