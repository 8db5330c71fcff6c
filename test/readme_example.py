#!/usr/bin/env python3
"""Runs README.md's example on the built server, and looks for each reply that it shows."""
import json, pathlib, re, subprocess

from harness import ADMIN, with_server


def run():
    readme = (pathlib.Path(__file__).resolve().parent.parent / "README.md").read_text()
    [_start, example] = re.findall(r"```sh\n(.*?)```", readme, re.DOTALL)
    printed = subprocess.check_output(["sh", "-ec", f"ADMIN_TOKEN={ADMIN}\n{example}"], text=True)
    replies = [line for line in printed.splitlines() if line]
    for reply in replies:
        json.loads(reply)  # This fails if two share a line.

    shown = re.findall(r"^#> (.*)", example, re.MULTILINE)
    assert shown and [reply for reply in replies if reply in shown] == shown, printed


with_server(run)
