#!/usr/bin/env python3
"""Opens a board on which release fc86c05 saved a waiting mention of a number, and two rejections
that have since become the same.

It has the sample tables. Its members are reader, writer and gsingh (Gopal Singh). Reader has
rejected 1️⃣Rampur and Rampur.
"""
from board import call, inbox_pages, join, log_in, outcomes, saved_board

with saved_board("release_fc86c05_waiting.tar.xz"):
    [post] = call("GET", "/posts")["posts"]
    assert (post["text"], outcomes(post)) == ("Meeting @10 in the hall", [("10", 9, 11, "unknown")])

    sita = join("sita_10")
    assert inbox_pages(sita["token"]) == [[]]
    call("PUT", f"/posts/{post['id']}/mentions/0", {"person": sita["id"]}, log_in("writer"), status=200)
    [[item]] = inbox_pages(sita["token"])
    assert item["post"]["id"] == post["id"]
    assert item["highlights"] == [{"start": 9, "end": 11, "text": "10", "mention": 0}]

    rejections = call("GET", "/rejections", token=log_in("reader"))["rejections"]
    assert [it["spelling"] for it in rejections] == ["rampur", "rampur"]
