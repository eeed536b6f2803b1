#!/usr/bin/env python3
"""Opens a board that release fc86c05 saved, in which a keycap or ℹ was part of a word, a number
could be a mention, and U+2010 ended a name.

It has the sample tables. Its members are reader, writer, sita_10, gsingh (Gopal Singh), picky, and
desk, whose full name is "ℹ️Meera 2️⃣". Reader searches for Rampur. Picky searches for 1️⃣, ℹ️ and
1️⃣Sitapur, and has rejected 1️⃣ and 1️⃣Seetapur. Desk has rejected 2️⃣. Kota and 1️⃣Kota have exceptions.
"""
from board import call, inbox_pages, join, log_in, outcomes, publish, saved_board

ONE, TWO, INFO = "1\ufe0f\u20e3", "2\ufe0f\u20e3", "\u2139\ufe0f"
POSTS = [
    (f"{ONE}Rampur, ask @Gopal", [("Gopal", 16, 21, "notified")]),
    (f"{ONE} {TWO} ask @Gopal", [("Gopal", 13, 18, "notified")]),
    ("Meeting @10 in the hall", [("10", 9, 11, "notified")]),
    (f"@{TWO} or @{INFO}Meera, {ONE} @Gopal{ONE}",
     [(TWO, 1, 4, "notified"), (INFO + "Meera", 9, 16, "notified"), ("Gopal" + ONE, 23, 31, "unknown")]),
    (f"{ONE} a{TWO}b{INFO}c @Gita_Rao @Gopal\u2010Rao",
     [("Gita_Rao", 14, 22, "unknown"), ("Gopal", 24, 29, "notified")]),
    (f"{ONE}Seetapur Sitapur", []),
]


def marked(name):
    """Returns each highlight in the member's inbox, as its post's number, its start and its end."""
    [items] = inbox_pages(log_in(name))
    return [(posts.index(item["post"]["id"]), mark["start"], mark["end"])
            for item in items for mark in item["highlights"]]


def check_mentions():
    assert marked("gsingh") == [(4, 24, 29), (1, 13, 18), (0, 16, 21)]
    assert marked("sita_10") == [(2, 9, 11)]

    gita = join("gita", "Gita Rao")["id"]
    call("PUT", f"/posts/{posts[4]}/mentions/0", {"person": gita}, log_in("writer"))
    assert marked("gita") == [(4, 14, 22)]
    assert marked("desk") == [(3, 1, 4), (3, 9, 16)]
    assert publish(log_in("writer"), "@Meera")["mentions"][0]["person"]["name"] == "desk"


def check_searches_and_rejections():
    assert marked("reader") == [(0, 3, 9)]
    assert marked("picky") == [(5, 12, 19)]
    picky = log_in("picky")
    assert call("GET", "/inbox?from=scan-", token=picky) == call("GET", "/inbox", token=picky)

    for rejection in call("GET", "/rejections", token=picky)["rejections"]:
        call("DELETE", "/rejections/" + rejection["id"], token=picky)
    assert marked("picky") == [(5, 3, 11), (5, 12, 19)]

    searches = call("GET", "/searches", token=picky)["searches"]
    assert [search["text"] for search in searches] == [ONE, INFO, ONE + "Sitapur"]
    for search in searches:
        call("DELETE", "/searches/" + search["id"], token=picky)
    assert marked("picky") == []


def check_exceptions():
    call("DELETE", f"/exceptions/{ONE}Kota", token=log_in("admin"))
    assert [it["word"] for it in call("GET", "/exceptions")["exceptions"]] == ["kota"]


with saved_board("release_fc86c05.tar.xz"):
    saved = call("GET", "/posts")["posts"][::-1]
    assert [(post["text"], outcomes(post)) for post in saved] == POSTS
    posts = [post["id"] for post in saved]
    check_searches_and_rejections()
    check_exceptions()
    check_mentions()
