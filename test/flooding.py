"""What the scripts that flood the board share."""
import random, time
from board import call, in_parallel, join, publish

# The sample tables let each of these be silent, so there's no end to the ways to spell a word.
SILENT = "\u094d\u0901\u0903\u0981\u0983\u09cd\u0a01\u0a03\u0a71\u0bcd"
SOUNDS = ("a aa i ii u uu e o ai au k kh g gh c ch j jh T Th D Dh N t th d dh n p ph b bh m y r l L v "
          "sh s h z f zh").split()
rng = random.Random(1)


def reader_of(name, searches):
    token = join(name)["token"]
    for text in searches:
        call("POST", "/searches", {"text": text}, token)
    return token


def with_wards(name, count):
    """Returns that many searches: the name alone, and then with one number after another."""
    return [name] + [f"{name} {ward}" for ward in range(1, count)]


def flood(writer, beginnings, size, ending="", signs=SILENT, posts=1500):
    """Writes posts that are full of different words, and returns their ids, newest first.

    Each word has `size` characters: one of the beginnings, then random signs, and then the ending.
    """
    def word():
        beginning = rng.choice(beginnings)
        return beginning + "".join(rng.choices(signs, k=size - len(beginning + ending))) + ending

    texts = [" ".join(word() for _ in range(4000 // (size + 1))) for _ in range(posts)]
    return sorted(in_parallel(lambda text: publish(writer, text)["id"], texts), reverse=True)


def quick_page(reader, query):
    """Returns a page of the inbox, which has to come within 10 seconds."""
    began = time.monotonic()
    page = call("GET", "/inbox?" + query, token=reader)
    took = time.monotonic() - began
    print(f"a page with {query!r}: {took * 1000:.0f} ms", flush=True)
    assert took < 10
    return page


def ids_in(page):
    return [item["post"]["id"] for item in page["items"]]
