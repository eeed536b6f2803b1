#!/usr/bin/env python3
"""Fills the built server's table of exceptions, and crowds each route that reads words."""
import random
from board import call, in_parallel, join, load_tables, log_in, publish, start, timed

rng = random.Random(1)


def add_longest_exception(number):
    readings = [" ".join(rng.choices(["k", "m", "r", "aa", "i", "sh"], k=80)) for _ in range(8)]
    call("PUT", f"/exceptions/x{number}", {"readings": readings}, admin)


server = start(STET_MEMORY="512M")
try:
    admin, ann = log_in("admin"), join("ann", "Ram")["token"]
    bo = join("bo", "Ram")["id"]
    load_tables(admin)
    call("POST", "/searches", {"text": "Ram"}, ann)
    waiting = [publish(ann, "@Ram")["id"] for _ in range(200)]
    in_parallel(add_longest_exception, range(5000))

    routes = {
        "a word's sounds": lambda _: call("GET", "/sounds/ram"),
        "finding people": lambda _: call("GET", "/people?name=ram", token=ann),
        "an inbox": lambda _: call("GET", "/inbox", token=ann),
        "a new mention": lambda _: publish(ann, "@Ram"),
        "a choice": lambda post: call("PUT", f"/posts/{post}/mentions/0", {"person": bo}, ann),
    }
    for label, ask in routes.items():
        timed(f"{label}, 200 times and 64 at once", lambda: in_parallel(ask, waiting, at_once=64))
finally:
    server.kill()
