#!/usr/bin/env python3
"""Runs the built program on a large log whose true routes are known, and expects exactly those.

An argument sets the number of lines.
"""
import gzip
import os
import random
import string
import subprocess
import sys
import uuid
from collections import Counter

LINES = int(sys.argv[1]) if len(sys.argv) > 1 else 300_000
rng = random.Random(1)


def word():
    return "".join(rng.choices(string.ascii_lowercase, k=8))


def number():
    return rng.randrange(10**6)


# Each template, and how to make an address for it.
DOCUMENTED = {
    "/api/v2/users/{number}": lambda: f"/api/v2/users/{number()}?fields=a/b",
    "/api/v2/users/me": lambda: "/api/v2/users/me",
    "/api/v2/orders/{uuid}": lambda: f"/api/v2/orders/{uuid.UUID(int=rng.getrandbits(128))}",
    "/files/{name}/raw": lambda: f"/files/{word()}%2F{word()}/raw",
}
FORGOTTEN = {
    "/api/v1/users/{number}/bills/{date}.pdf":
        lambda: f"/api/v1/users/{number()}/bills/2026-{rng.randrange(1, 13):02}-01.pdf",
    "/people/{name}": lambda: f"http://shop.example/people/{word()}",
    "/static/{file}.js": lambda: f"/static/{rng.choice(['app', 'cart', 'vendor.min'])}.js?v={number()}",
    "/static/site.css": lambda: "/static/site.css",
    "/shops/{number}/{file}.png": lambda: f"/shops/{number()}/{rng.choice(['logo', 'map', 'front'])}.png",
}
METHODS = ["GET", "HEAD", "DELETE"]
CALLED_ROUTES = [
    "GET /api/v2/users/{id}",
    "DELETE /api/v2/users/{id}",
    "GET /api/v2/users/me",
    "/api/v2/orders/:id",
    "GET /files/{path}/raw",
]
UNUSED_ROUTES = ["PUT /api/v2/users/{id}"] + [f"/api/v2/{word()}/{{id}}" for _ in range(500)]
UNDOCUMENTED_METHODS = ["DELETE /files/{name}/raw"]
GUESSED = {
    "/api/v2/backups/{number}": lambda: f"/api/v2/backups/{number()}",
    "/{file}.js": lambda: f"/{word()}.js",
}

# A template that isn't here is always answered with 200.
STATUSES = {
    "/api/v2/users/{number}": [200, 404],
    "/api/v2/orders/{uuid}": [500, 404],
    "/people/{name}": [403, 401],
    "/api/v2/backups/{number}": [404, 405, 410],
    "/{file}.js": [404],
}
NOTES = {"/people/{name}": ["(only 401, 403)"]}

makers = {**DOCUMENTED, **FORGOTTEN, **GUESSED, "rejected": lambda: f"/files/{word()}%/raw"}
counts = Counter()
with open("access.log", "w") as log:
    for template in rng.choices(list(makers), k=LINES):
        method = rng.choice(METHODS)
        status = rng.choice(STATUSES.get(template, [200]))
        counts.update([template, f"{method} {template}"])
        log.write(f'192.0.2.1 - - [06/Jan/2027:10:00:00 +0000] "{method} {makers[template]()} HTTP/1.1" {status} 5 "-" "curl"\n')
with open("routes.txt", "w") as routes:
    routes.write("\n".join(CALLED_ROUTES + UNUSED_ROUTES))


def sections(log):
    command = [os.environ["PROGRAM"], "--routes", "routes.txt", log]
    return subprocess.run(command, check=True, stdout=subprocess.PIPE, text=True).stdout.split("\n\n")


def rows(section):
    return [line.strip().split("  ") for line in section.splitlines()[1:]]


def expected_rows(names):
    return [[str(counts[name]), name] for name in sorted(names, key=lambda name: (-counts[name], name))]


summary, templates, undocumented, methods, never_called, only_failed, _, misses = sections("access.log")
rejected = counts["rejected"]
assert summary == f"Requests: {LINES} ({LINES - rejected} in templates, {rejected} rejected)", summary
assert rows(templates) == expected_rows([*DOCUMENTED, *FORGOTTEN]), templates[:2000]
assert rows(undocumented) == [row + NOTES.get(row[1], []) for row in expected_rows(FORGOTTEN)], undocumented[:2000]
assert rows(methods) == expected_rows(UNDOCUMENTED_METHODS), methods[:2000]
assert rows(never_called) == [[route] for route in UNUSED_ROUTES], never_called[:2000]
orders = str(counts["/api/v2/orders/{uuid}"])
assert rows(only_failed) == [[orders, "/api/v2/orders/{id}", "(only 404, 500)"]], only_failed[:2000]
assert rows(misses) == expected_rows(f"{method} {name}" for method in METHODS for name in GUESSED), misses[:2000]

with open("access.log", "rb") as log, open("access.log.gz", "wb") as compressed:
    compressed.write(gzip.compress(log.read(), mtime=0))
*_, never_called, _ = sections("access.log.gz")
assert rows(never_called) == [["(unknown: most of access.log.gz was rejected)"]], never_called[:2000]
