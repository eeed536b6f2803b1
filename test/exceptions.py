#!/usr/bin/env python3
"""Fills the built server's table of exceptions, and crowds each route that reads words."""
import random
from board import call, in_parallel, join, publish, sample_board, timed
from flooding import ids_in, quick_page

SOUNDS = ["k", "m", "r", "aa", "i", "sh"]
rng = random.Random(1)


def add_longest_exception(number):
    readings = [" ".join(rng.choices(SOUNDS, k=80)) for _ in range(8)]
    call("PUT", f"/exceptions/x{number}", {"readings": readings}, admin)


with sample_board(STET_MEMORY="512M") as (_, admin):
    ann = join("ann", "Ram")["token"]
    bo = join("bo", "Ram")["id"]
    call("POST", "/searches", {"text": "Ram"}, ann)
    waiting = [publish(ann, "@Ram")["id"] for _ in range(200)]
    in_parallel(add_longest_exception, range(5000))

    routes = {
        "a word's sounds": lambda _: call("GET", "/sounds/ram"),
        "finding people": lambda _: call("GET", "/people?name=ram", token=ann),
        "an inbox": lambda _: call("GET", "/inbox", token=ann),
        "a new mention": lambda _: publish(ann, "@Ram"),
        "a choice": lambda post: call("PUT", f"/posts/{post}/mentions/0", {"person": bo}, ann),
    }
    for label, ask in routes.items():
        timed(f"{label}, 200 times and 64 at once", lambda: in_parallel(ask, waiting, at_once=64))

    # This list lets a lookup go far into every reading before it can rule that out.
    pairs = [{"one": f"{one} {other}", "other": ""} for one in SOUNDS for other in SOUNDS]
    call("PUT", "/variations", {"max_per_word": 3, "pairs": pairs}, admin)
    for number in range(49):
        call("POST", "/searches", {"text": " ".join(f"x{number}y{i}" for i in range(6))}, ann)
    newest = publish(ann, "Ram")["id"]
    assert ids_in(quick_page(ann, "limit=1")) == [newest]
