#!/usr/bin/env python3
"""Opens a board that release 000f34f saved, in which only an underscore joined a mention's words.

Its members are writer, gs (Gopal Singh), ann (Ram Rao) and ram.kumar, and it has four posts.
"""
from board import call, inbox_pages, log_in, outcomes, publish, saved_board

with saved_board("release_000f34f.tar.xz"):
    posts = call("GET", "/posts")["posts"]
    assert [(post["text"], outcomes(post)) for post in posts] == [
        ("@Ram-ji", [("Ram", 1, 4, "ambiguous")]),
        ("@Gopal_\u200bRao @\u200bGopal", [("Gopal", 1, 6, "notified")]),
        ("example.com/@gopal", [("gopal", 13, 18, "notified")]),
        ("@Gopal-Rao", [("Gopal", 1, 6, "notified")]),
    ]
    assert outcomes(publish(log_in("writer"), "@Gopal-Rao")) == [("Gopal-Rao", 1, 10, "unknown")]

    [inbox] = inbox_pages(log_in("gs"))
    assert [item["post"] for item in inbox] == posts[1:]
    assert inbox[-1]["highlights"] == [{"start": 1, "end": 6, "text": "Gopal", "mention": 0}]
