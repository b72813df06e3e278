#!/usr/bin/env python3
"""Checks that a programmer can try the app with `stet eval src/main.stet`, and no other option.

A .tests file can't check that, since each test names its own scene, and stet eval has to find one.
"""
import json
import pathlib
import subprocess

PROJECT = pathlib.Path(__file__).resolve().parent.parent

# Each line starts afresh, and gives what's beside it for every choice in its `each`.
TRIES = {
    'signed_in("admin").open_tab("/").texts(css("h1"))': '["Field board"]',
    'invited("bo").0.open_tab("/").texts(css("h1"))': '["Field board"]',
    'tab = signed_in("admin").open_tab("/"); tab.click("Try a sample farm"); tab.texts(css(".next-visit h2"))':
        '["Check Nelson North"]',
    'anonymous().open_tab("/").texts(css("h1"))': '["Which Field Dries First"]',

    # A try has the tests' settings, so it has their admin, who can invite someone in any role by mail.
    'signed_in("admin").send(Server.account.my_name())': '"Pat"',
    'invited("bo", each(roles.Role.all)).0.open_tab("/").texts(css("h1"))': '["Field board"]',

    # It can start from a farm of the tests, and still lets in nobody who has no account there.
    '(meg, sam) = five_field_farm(); each(meg, sam).send(Server.board.today()).cards.size': "5",
    'five_field_farm(); anonymous().post_call(Server.account.sign_in("bo@example.com", "a-password")).status()': "400",
    'five_field_farm(); anonymous().post_call(Server.board.today()).status()': "401",
}

command = ["stet", "eval", "src/main.stet", "--json", *TRIES]
lines = json.loads(subprocess.run(command, cwd=PROJECT, stdout=subprocess.PIPE).stdout)["lines"]
wrong = []
for (text, expected), line in zip(TRIES.items(), lines, strict=True):
    results = {case["results"][-1] for case in line["cases"]}
    if results != {expected} or not line["is_complete"]:
        wrong.append(f"{text}\n  should give {expected}\n  but gave {line['message'] or ', '.join(results)}")

if wrong:
    raise SystemExit("\n".join(wrong))
