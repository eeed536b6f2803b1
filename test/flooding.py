"""What the scripts that flood the board share."""
import random
from board import call, in_parallel, join, publish

# The sample tables let each of these be silent, so there's no end to the ways to spell a word.
SILENT = "\u094d\u0901\u0903\u0981\u0983\u09cd\u0a01\u0a03\u0a71\u0bcd"
rng = random.Random(1)


def reader_of(name, searches):
    token = join("reader_" + name)["token"]
    for text in [name] + [f"{name} {ward}" for ward in range(1, searches)]:
        call("POST", "/searches", {"text": text}, token)
    return token


def flood(writer, beginning, signs, ending):
    """Posts 1,500 full posts of different words, and returns their ids, newest first."""
    def word():
        return beginning + "".join(rng.choices(SILENT, k=signs)) + ending

    count = 4000 // (len(word()) + 1)
    texts = [" ".join(word() for _ in range(count)) for _ in range(1500)]
    return sorted(in_parallel(lambda text: publish(writer, text)["id"], texts), reverse=True)
