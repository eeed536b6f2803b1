#!/usr/bin/env python3
"""Floods the built server's board, and checks that an inbox's pages have every post once."""
from board import inbox_pages, join, publish, sample_board, timed
from flooding import flood, reader_of, with_wards


def try_whole_inbox():
    reader, writer = reader_of("reader_rampur", with_wards("rampur", 8)), join("mal")["token"]
    mention = publish(writer, "@reader_rampur")["id"]
    posted = flood(writer, ["rampur"], size=13)
    pages = timed("a whole flooded inbox", lambda: inbox_pages(reader))
    assert [item["post"]["id"] for page in pages for item in page] == posted + [mention]


with sample_board():
    try_whole_inbox()
