#!/usr/bin/env python3
"""Has one member flood the built server's board, and checks that others still get their inboxes."""
import itertools
from board import call, join, publish, sample_board, timed
from flooding import flood, reader_of, with_wards

KINDS = {"": "matches", "x": "near misses", "ला": "forms"}


def try_first_page(name, signs, ending):
    reader, writer = reader_of("reader_" + name, with_wards(name, 50)), join("mal_" + name)["token"]
    flood(writer, [name], len(name + ending) + signs, ending)
    news = [publish(writer, text)["id"] for text in [name, "@reader_" + name]]
    label = f"50 searches, and a flood of {KINDS[ending]} of {signs} signs"
    page = timed(label, lambda: call("GET", "/inbox", token=reader))
    assert [item["post"]["id"] for item in page["items"][:2]] == news[::-1]


with sample_board():

    # Words that match cost memory, and those that only fail at their last letter cost time.
    kinds = itertools.product([6, 58], ["", "x"])
    for name, (signs, ending) in zip(["gaya", "pune", "doda", "sira"], kinds):
        try_first_page(name, signs, ending)
    try_first_page("kota", 6, "ला")
