#!/usr/bin/env python3
"""Draws the largest lists of variations, and floods a reader under each. Every page has to be quick.

SEED draws other lists, names and floods.
"""
import os
from board import call, in_parallel, join, publish, sample_board
from flooding import SOUNDS, flood, ids_in, quick_page, reader_of, rng

rng.seed(int(os.environ.get("SEED", 1)))
CONSONANTS = dict(zip("कगचजतदनपबमरलस", "k g c j t d n p b m r l s".split()))
SIGNS = "\u0901\u0903\u0981\u0a03"  # Each is silent, or else n or h.
HEARD = ["n", "h"]


def side(sounds, fewest, most):
    return " ".join(rng.choices(sounds, k=rng.randint(fewest, most)))


# Each draws a pair that the signs can use, in a way of its own.
KINDS = {
    "single sounds": lambda: (side(HEARD + ["a"], 0, 1), side(SOUNDS, 1, 1)),
    "runs of the signs' sounds": lambda: (side(HEARD, 1, 4), side(HEARD + ["a"], 0, 2)),
    "long insertions": lambda: (f"{side(HEARD, 3, 3)} x{rng.randrange(1000)}", ""),
}


def draw_list(draw_pair):
    pairs = {(sound, "") for sound in CONSONANTS.values()}
    for _ in range(5000):
        one, other = draw_pair()
        if one != other and len(pairs) < 200:
            pairs.add((one, other))
    return {"max_per_word": 3, "pairs": [{"one": one, "other": other} for one, other in sorted(pairs)]}


def name(size):
    return "".join(rng.choices(list(CONSONANTS), k=size))


def try_flood(number, searches):
    """The flood's words start as the first search does, and only fail at their last letter."""
    reader, mal = reader_of(f"reader{number}", searches), join(f"mal{number}")["token"]
    beginnings = [searches[0][:size] for size in [1, 2, 3]]
    posted = flood(mal, beginnings, size=64, ending="x", signs=SIGNS)
    newest = publish(mal, searches[0])["id"]
    first = quick_page(reader, "")
    assert ids_in(first) == [newest]
    if first["next"]:
        second = quick_page(reader, "from=" + first["next"])
        assert ids_in(second) == [] and second["next"] != first["next"]
    in_parallel(lambda post: call("DELETE", "/posts/" + post, token=mal), posted + [newest])


with sample_board() as (_, admin):
    counts = rng.sample([1, 5, 50], 3)
    for number, (kind, draw_pair) in enumerate(KINDS.items()):
        searches = [name(rng.randint(7, 20)) for _ in range(counts[number])]
        print(f"{kind}, against {len(searches)} searches:")
        call("PUT", "/variations", draw_list(draw_pair), admin)
        try_flood(number, searches)
