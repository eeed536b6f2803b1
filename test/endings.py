#!/usr/bin/env python3
"""Times the built server with the sample endings and 20,000 posts, and then with the largest lists."""
import json, random
from board import TABLES, call, in_parallel, join, publish, sample_board, timed

SCRIPT_OF = {"marathi": "devanagari"}
FORMS = {"Pune": "पुण्यात", "Madurai": "மதுரையில்", "Kolkata": "কলকাতার", "Surat": "સુરતમાં",
         "Navi Mumbai": "नवी मुंबईत"}
rng = random.Random(1)


def language(file):
    script = json.loads((TABLES / f"scripts/{SCRIPT_OF.get(file.stem, file.stem)}.json").read_text())
    endings = json.loads(file.read_text())["endings"]
    return list(script["consonants"]), list(script["vowel_signs"]), list(endings)


LANGUAGES = [language(file) for file in sorted(TABLES.glob("endings/*.json"))]


def sentence():
    """Returns 20 made-up words, each with an ending."""
    consonants, vowels, endings = rng.choice(LANGUAGES)
    stems = ["".join(rng.choice(consonants) + rng.choice(vowels) for _ in range(3)) for _ in range(20)]
    return " ".join(stem[:rng.randint(3, 6)] + rng.choice(endings) for stem in stems)


def try_first_page(label, reader):
    page = timed(label, lambda: call("GET", "/inbox", token=reader))
    assert len(page["items"]) == 50 and not page["next"].startswith("scan-")
    marked = {mark["text"] for item in page["items"] for mark in item["highlights"]}
    assert marked >= set(FORMS.values())


def put_lists(admin, endings_for):
    for name in call("GET", "/endings")["languages"]:
        call("DELETE", "/endings/" + name, token=admin)
    for number in range(32):
        call("PUT", f"/endings/l{number}", {"endings": endings_for()}, admin)


def brahmi(count):
    """Each of these letters takes 12 bytes as JSON's escapes."""
    return "".join(chr(rng.randint(0x11013, 0x11033)) for _ in range(count))


def replacements():
    return [brahmi(8) for _ in range(4)]


def try_word(label, writer, reader, word, bases):
    """Sends each route that shortens words one that has so many bases."""
    shown = timed(f"{label}: its sounds", lambda: call("GET", "/sounds/" + word))["bases"]
    assert len(shown) == bases
    person = join(f"person{bases}", shown[-1])["id"]
    found = timed(f"{label}: finding people", lambda: call("GET", "/people?name=" + word, token=writer))
    assert [it["id"] for it in found["people"]] == [person]

    post = timed(f"{label}: 20 mentions", lambda: publish(writer, f"@{word} " * 20))
    assert [it["status"] for it in post["mentions"]] == ["ambiguous"] * 20
    path = f"/posts/{post['id']}/mentions/0"
    timed(f"{label}: a choice", lambda: call("PUT", path, {"person": person}, writer))

    call("POST", "/searches", {"text": shown[-1]}, reader)
    page = timed(f"{label}: an inbox", lambda: call("GET", "/inbox", token=reader))
    assert [mark["base"] for mark in page["items"][0]["highlights"]] == [shown[-1]] * 20


with sample_board() as (_, admin):
    reader = join("reader")["token"]
    writers = [join(f"writer{i}")["token"] for i in range(4)]
    forms = list(FORMS.values())
    posts = [(writers[i % 4], sentence() + ("" if i % 99 else " " + forms[i % 5])) for i in range(20_000)]
    timed("filling the board", lambda: in_parallel(lambda it: publish(*it), posts))
    for text in FORMS:
        call("POST", "/searches", {"text": text}, reader)
    try_first_page("a first page of 5 searches", reader)

    put_lists(admin, lambda: {brahmi(16): replacements() for _ in range(300)})
    ending = next(iter(call("GET", "/endings/l0")["endings"]))
    try_word("the longest ending", writers[0], reader, brahmi(48) + ending, 4)

    # Every list has all 16 of this word's endings. A longer word would come too near a post's
    # limit of a second, on a busy machine.
    word = brahmi(17)
    put_lists(admin, lambda: {word[-size:]: replacements() for size in range(1, 17)})
    try_word("the most bases", writers[0], reader, word, 32 * 16 * 4)
