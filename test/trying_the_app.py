#!/usr/bin/env python3
"""Checks that a programmer can try the app with `stet eval src/main.stet`, and no other option.

A .tests file can't check that, since each test names its own scene, and stet eval has to find one.
"""
import json
import pathlib
import subprocess

PROJECT = pathlib.Path(__file__).resolve().parent.parent

# Each line starts afresh, and gives what's beside it.
TRIES = {
    'signed_in("admin").open_tab("/").texts(css("h1"))': '["Field board"]',
    'invited("bo").0.open_tab("/").texts(css("h1"))': '["Field board"]',
    'tab = signed_in("admin").open_tab("/"); tab.click("Try a sample farm"); tab.texts(css(".next-visit h2"))':
        '["Check Nelson North"]',
    'anonymous().open_tab("/").texts(css("h1"))': '["Which Field Dries First"]',
}

command = ["stet", "eval", "src/main.stet", "--json", *TRIES]
lines = json.loads(subprocess.run(command, cwd=PROJECT, stdout=subprocess.PIPE).stdout)["lines"]
wrong = []
for (text, expected), line in zip(TRIES.items(), lines, strict=True):
    results = [case["results"][-1] for case in line["cases"]]
    if set(results) != {expected} or not line["is_complete"]:
        wrong.append(f"{text}\n  should give {expected}\n  but gave {line['message'] or ', '.join(results)}")

if wrong:
    raise SystemExit("\n".join(wrong))
