#!/usr/bin/env python3
"""Opens a board that release 125897c saved, in which a zero-width space ended a word.

It has no tables. Its members are reader, writer and gs (Gopal Singh). Reader searches for Rampur,
and has rejected Ram and pur with a zero-width space between.
"""
from board import call, inbox_pages, log_in, outcomes, saved_board

with saved_board("release_125897c.tar.xz"):
    posts = call("GET", "/posts")["posts"]
    assert [(post["text"], outcomes(post)) for post in posts] == [
        ("Ram\u200bpur", []),
        ("पु\u200bलिस @Gopal\u200bji @Sita",
         [("Gopal\u200bji", 8, 16, "notified"), ("Sita", 18, 22, "unknown")]),
    ]

    [[item]] = inbox_pages(log_in("gs"))
    assert item["highlights"] == [{"start": 8, "end": 16, "text": "Gopal\u200bji", "mention": 0}]

    # The rejection was saved as two words, so it doesn't hide what's now one.
    reader = log_in("reader")
    assert [it["spelling"] for it in call("GET", "/rejections", token=reader)["rejections"]] == ["ram pur"]
    [[item]] = inbox_pages(reader)
    assert item["post"] == posts[0]
