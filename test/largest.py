#!/usr/bin/env python3
"""Runs the built server on a full board, and sends each route the largest request it allows.

POSTS sets the number of ordinary posts, for timing a larger board by hand.
"""
import json, os, random
from board import PASSWORD, TABLES, call, in_parallel, inbox_pages, join, publish, sample_board, timed

SCRIPTS = [json.loads(file.read_text()) for file in sorted(TABLES.glob("scripts/*.json"))]
LONGEST_PASSWORD = "k7#q" * 1024
rng = random.Random(1)


def word(syllables):
    script = rng.choice(SCRIPTS)
    consonants = [c for c in script.get("consonants", "bcdghjklmnprstvy") if len(c) == 1]
    vowels = list(script.get("vowel_signs", "aeiou"))
    return "".join(rng.choice(consonants) + rng.choice(vowels) for _ in range(syllables))


def phrase(words, syllables, gap=" "):
    return gap.join(word(syllables) for _ in range(words))


def inbox(token, option=""):
    return call("GET", "/inbox?limit=200" + option, token=token)["items"]


def longest_previews(label, token):
    plain = timed(f"an inbox of {label}", lambda: inbox(token))
    items = timed("the same, with previews", lambda: inbox(token, "&preview=200"))
    previews = [item.pop("preview") for item in items]
    assert items == plain
    return previews


def fill(admin):
    exceptions = [(f"x{i}", " ".join(rng.choices("kmprsaiu", k=12))) for i in range(5000)]
    in_parallel(lambda it: call("PUT", "/exceptions/" + it[0], {"readings": [it[1]]}, admin), exceptions)
    call("PUT", "/exceptions/more", {"readings": ["m"]}, admin, status=409)

    names = [(f"user{i}", phrase(10, 3)) for i in range(100)]
    writers = [it["token"] for it in in_parallel(lambda it: join(*it), names)]
    count = int(os.environ.get("POSTS", 2000))
    posts = [(rng.choice(writers), phrase(50, rng.randint(2, 4))) for _ in range(count)]
    in_parallel(lambda it: publish(*it), posts)


def try_largest(admin):
    ann, bo = join("ann")["token"], join("bo")["token"]
    for text in ["Rampur", "Lakshmi", "Ujjwala Yojana", "Chennai", "Bengaluru"]:
        call("POST", "/searches", {"text": text}, ann)
    longest = ("सुनो रामपुर " * 400)[:4000]
    earlier = [item["post"]["id"] for page in inbox_pages(ann) for item in page]
    posted = in_parallel(lambda _: publish(admin, longest)["id"], range(200))
    timed("an inbox of 5 searches, with the longest posts", lambda: inbox(ann))

    # A page ends with the post that takes it to 10,000 highlights, which is the 31st.
    pages = inbox_pages(ann)
    assert [len(page) for page in pages] == [31] * 6 + [14 + len(earlier)]
    items = [item for page in pages for item in page]
    assert [item["post"]["id"] for item in items] == sorted(posted, reverse=True) + earlier
    for item in items[:200]:
        assert len(item["highlights"]) == 333
        for mark in item["highlights"]:
            assert item["post"]["text"][mark["start"]:mark["end"]] == mark["text"] == "रामपुर"
    call("POST", "/rejections", {"text": "रामपुर"}, ann)
    timed("an inbox of 5 searches", lambda: inbox(ann))

    in_parallel(lambda it: call("POST", "/rejections", {"text": it}, bo),
                [phrase(6, 32) for _ in range(1000)])
    for i in range(50):
        call("POST", "/searches", {"text": phrase(6, 32 if i % 2 else 4)}, bo)
    timed("an inbox of 50 searches of 6 words", lambda: inbox(bo))

    for syllables in [4, 16]:
        text = " ".join("@" + phrase(6, syllables, "_") for _ in range(20))
        post = timed(f"a post of 20 mentions of 6 words of {syllables}", lambda: publish(bo, text))
        assert len(post["mentions"]) == 20

    unseen = "\u200b" * 1998
    for label, text in [("2,000 joined words", "@a" + "-a" * 1999),
                        ("unseen characters", f"@{unseen}a-{unseen}a")]:
        post = timed(f"a mention of {label}", lambda: publish(bo, text))
        assert [(it["end"], it["status"]) for it in post["mentions"]] == [(4000, "unknown")]

    for label, text in [("1,000 prices", "@10 " * 1000), ("2,000 joined numbers", "@1" + "\u20101" * 1999),
                        ("one long keycap", "@1" + "\ufe0f" * 3996 + "\u20e3a")]:
        assert timed(f"a post of {label}", lambda: publish(bo, text))["mentions"] == []

    # Each of these signs may be silent, which keeps the most paths open.
    vague = "क" + "\u0901" * 62 + "म"
    timed("a post of vague mentions", lambda: publish(bo, f"@{vague}_{vague}_{vague} " * 20))
    for _ in range(45):
        call("POST", "/searches", {"text": " ".join([vague] * 6)}, ann)
    assert timed("an inbox of vague searches", lambda: inbox(ann))

    timed("a post of 1,333 words", lambda: publish(bo, phrase(1333, 1)))
    timed("a post of one word", lambda: publish(bo, "𑀓" * 4000))
    page = timed("a page of posts", lambda: call("GET", "/posts?limit=200"))
    assert page["posts"] and page["next"]  # Posts this long end a page before its limit.
    timed("finding people", lambda: call("GET", "/people?name=" + phrase(6, 32), token=bo))
    timed("a word's sounds", lambda: call("GET", "/sounds/" + word(32)))
    change = {"old_password": PASSWORD, "new_password": LONGEST_PASSWORD}
    timed("the longest password", lambda: call("PUT", "/me/password", change, admin))


def try_previews():
    cy = join("cy")["token"]

    # Each cut is inside a highlight, and has to look past every joiner to find the sign.
    call("POST", "/searches", {"text": "zō"}, cy)
    in_parallel(lambda _: publish(cy, "zo" + "\u200d" * 3997 + "\u0304"), range(200))
    previews = longest_previews("words that are nearly all joiners", cy)
    assert previews and all(it["text"] == "z" for it in previews)

    # The most highlights that a post can have.
    di = join("di")["token"]
    for _ in range(50):
        call("POST", "/searches", {"text": "7"}, di)
    publish(di, "7 " * 2000)
    [preview] = longest_previews("100,000 highlights", di)
    assert preview["text"] == "7 " * 100 and len(preview["highlights"]) == 5000


with sample_board() as (server, admin):
    timed("filling the board", lambda: fill(admin))
    try_largest(admin)
    try_previews()
    newest = call("GET", "/posts")
    timed("starting again", server.restart)
    assert call("GET", "/posts") == newest
    call("POST", "/login", {"name": "admin", "password": PASSWORD}, status=401)
    call("POST", "/login", {"name": "admin", "password": LONGEST_PASSWORD})
