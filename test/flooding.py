"""What the scripts that flood the board share."""
import random, time
from board import call, in_parallel, join, publish

# The sample tables let each of these be silent, so there's no end to the ways to spell a word.
SILENT = "\u094d\u0901\u0903\u0981\u0983\u09cd\u0a01\u0a03\u0a71\u0bcd"
SOUNDS = ("a aa i ii u uu e o ai au k kh g gh c ch j jh T Th D Dh N t th d dh n p ph b bh m y r l L v "
          "sh s h z f zh").split()
rng = random.Random(1)


def reader_of(name, searches):
    token = join("reader_" + name)["token"]
    for text in [name] + [f"{name} {ward}" for ward in range(1, searches)]:
        call("POST", "/searches", {"text": text}, token)
    return token


def flood(writer, beginning, signs, ending):
    """Posts 1,500 full posts of different words, and returns their ids, newest first."""
    def word():
        return beginning + "".join(rng.choices(SILENT, k=signs)) + ending

    count = 4000 // (len(word()) + 1)
    texts = [" ".join(word() for _ in range(count)) for _ in range(1500)]
    return sorted(in_parallel(lambda text: publish(writer, text)["id"], texts), reverse=True)


def quick_page(reader, query):
    """Returns a page of the inbox, which has to come within 10 seconds."""
    began = time.monotonic()
    page = call("GET", "/inbox?" + query, token=reader)
    took = time.monotonic() - began
    print(f"a page with {query!r}: {took * 1000:.0f} ms", flush=True)
    assert took < 10
    return page


def ids_in(page):
    return [item["post"]["id"] for item in page["items"]]
