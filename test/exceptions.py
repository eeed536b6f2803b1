#!/usr/bin/env python3
"""Fills the built server's table of exceptions, and has many people ask for a word at once."""
import random
from board import call, in_parallel, join, load_tables, log_in, publish, start, timed

rng = random.Random(1)


def add_longest_exception(number):
    readings = [" ".join(rng.choices(["k", "m", "r", "aa", "i", "sh"], k=80)) for _ in range(8)]
    call("PUT", f"/exceptions/x{number}", {"readings": readings}, admin)


server = start(STET_MEMORY="512M")
try:
    admin, ann = log_in("admin"), join("ann", "Ram")["token"]
    load_tables(admin)
    in_parallel(add_longest_exception, range(5000))

    def ask(number):
        return call("GET", "/sounds/ram") if number % 10 else publish(ann, "mela")

    timed("400 requests, 64 at a time", lambda: in_parallel(ask, range(400), at_once=64))
finally:
    server.kill()
