#!/usr/bin/env python3
"""Opens a board that an older release saved, in which only an underscore joined a mention's words.

Its members are writer, gs (Gopal Singh), ann (Ram Rao) and ram.kumar, and it has four posts.
"""
import os, pathlib, tarfile
from board import call, inbox_pages, log_in, publish, start


def outcomes(post):
    return [(it["text"], it["start"], it["end"], it["status"]) for it in post["mentions"]]


with tarfile.open(pathlib.Path(__file__).with_name("old_data.tar.xz")) as saved:
    os.mkdir("data", 0o700)
    for file in saved:
        pathlib.Path(file.name).write_bytes(saved.extractfile(file).read())

server = start(DATA="data")
try:
    posts = call("GET", "/posts")["posts"]
    assert [(post["text"], outcomes(post)) for post in posts] == [
        ("@Ram-ji", [("Ram", 1, 4, "ambiguous")]),
        ("@Gopal_\u200bRao @\u200bGopal", [("Gopal", 1, 6, "notified")]),
        ("example.com/@gopal", [("gopal", 13, 18, "notified")]),
        ("@Gopal-Rao", [("Gopal", 1, 6, "notified")]),
    ]
    assert outcomes(publish(log_in("writer"), "@Gopal-Rao")) == [("Gopal-Rao", 1, 10, "unknown")]

    [inbox] = inbox_pages(log_in("gs"))
    assert [item["post"] for item in inbox] == posts[1:]
    assert inbox[-1]["highlights"] == [{"start": 1, "end": 6, "text": "Gopal", "mention": 0}]
finally:
    server.kill()
