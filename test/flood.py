#!/usr/bin/env python3
"""Has one member flood the built server's board, and then reads another member's whole inbox."""
import random
from board import call, in_parallel, inbox_pages, join, load_tables, log_in, publish, start, timed

# The sample tables let each of these be silent, so there's no end to the ways to spell a word.
SILENT = "\u094d\u0901\u0903\u0981\u0983\u09cd\u0a01\u0a03\u0a71\u0bcd"
rng = random.Random(1)

server = start()
try:
    load_tables(log_in("admin"))
    ann, mal = join("ann")["token"], join("mal")["token"]
    for word in ["", "mela", "yojana", "panchayat", "school", "bus", "road", "mandi"]:
        call("POST", "/searches", {"text": "Rampur " + word}, ann)
    posted = [publish(mal, "@ann")["id"]]
    flood = [" ".join("rampur" + "".join(rng.choices(SILENT, k=7)) for _ in range(285))
             for _ in range(1500)]
    posted += in_parallel(lambda text: publish(mal, text)["id"], flood)
    pages = timed("a flooded inbox", lambda: inbox_pages(ann))
    assert [item["post"]["id"] for page in pages for item in page] == sorted(posted, reverse=True)
finally:
    server.kill()
