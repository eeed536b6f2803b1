#!/usr/bin/env python3
"""Has one member flood the built server's board, and checks that others still get their inboxes."""
import itertools, random
from board import call, in_parallel, inbox_pages, join, load_tables, log_in, publish, start, timed

# The sample tables let each of these be silent, so there's no end to the ways to spell a word.
SILENT = "\u094d\u0901\u0903\u0981\u0983\u09cd\u0a01\u0a03\u0a71\u0bcd"
KINDS = {"": "matches", "x": "near misses", "ला": "forms"}
rng = random.Random(1)


def reader_of(name, searches):
    token = join("reader_" + name)["token"]
    for text in [name] + [f"{name} {ward}" for ward in range(1, searches)]:
        call("POST", "/searches", {"text": text}, token)
    return token


def flood(writer, beginning, signs, ending):
    """Posts 1,500 full posts of different words, and returns their ids, newest first."""
    def word():
        return beginning + "".join(rng.choices(SILENT, k=signs)) + ending

    count = 4000 // (len(word()) + 1)
    texts = [" ".join(word() for _ in range(count)) for _ in range(1500)]
    return sorted(in_parallel(lambda text: publish(writer, text)["id"], texts), reverse=True)


def try_whole_inbox():
    reader, writer = reader_of("rampur", searches=8), join("mal")["token"]
    mention = publish(writer, "@reader_rampur")["id"]
    posted = flood(writer, "rampur", 7, "")
    pages = timed("a whole flooded inbox", lambda: inbox_pages(reader))
    assert [item["post"]["id"] for page in pages for item in page] == posted + [mention]


def try_first_page(name, signs, ending):
    reader, writer = reader_of(name, searches=50), join("mal_" + name)["token"]
    flood(writer, name, signs, ending)
    news = [publish(writer, text)["id"] for text in [name, "@reader_" + name]]
    label = f"50 searches, and a flood of {KINDS[ending]} of {signs} signs"
    page = timed(label, lambda: call("GET", "/inbox", token=reader))
    assert [item["post"]["id"] for item in page["items"][:2]] == news[::-1]


server = start()
try:
    load_tables(log_in("admin"))
    try_whole_inbox()

    # Words that match cost memory, and those that only fail at their last letter cost time.
    kinds = itertools.product([6, 58], ["", "x"])
    for name, (signs, ending) in zip(["gaya", "pune", "doda", "sira"], kinds):
        try_first_page(name, signs, ending)
    try_first_page("kota", 6, "ला")
finally:
    server.kill()
