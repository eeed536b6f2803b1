#!/usr/bin/env python3
"""Floods a board whose list of variations is loose, and checks that each page of an inbox is quick."""
from board import call, join, publish, sample_board
from flooding import SOUNDS, flood, ids_in, quick_page, reader_of

PAIRS = [(sound, "") for sound in SOUNDS] + [
    (one, other) for one in ["n", "h", "a"] for other in SOUNDS if other not in ["n", "h", "a"]]


def first_pages(reader, newest):
    pages = [quick_page(reader, query) for query in ["limit=1", ""]]
    assert [ids_in(page) for page in pages] == [[newest]] * 2
    return pages[-1]


with sample_board() as (server, admin):
    pairs = [{"one": one, "other": other} for one, other in PAIRS]
    assert len(pairs) == 167
    call("PUT", "/variations", {"max_per_word": 3, "pairs": pairs}, admin)
    reader, writer, mal = reader_of("reader", ["चंदननगर"]), join("writer")["token"], join("mal")["token"]
    oldest = publish(writer, "old चंदननगर")["id"]
    flood(mal, ["can"], size=64, ending="x", signs="\u0901\u0981\u0a01\u0a81", posts=3000)
    newest = publish(writer, "चंदननगर")["id"]
    first_pages(reader, newest)

    server.restart()
    page, later = first_pages(reader, newest), []
    while page["next"]:
        page = quick_page(reader, "from=" + page["next"])
        later += ids_in(page)
    assert later == [oldest]
