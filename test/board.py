"""What the scripts share: starting the built server, and calling it."""
import contextlib, http.client, json, os, pathlib, subprocess, tarfile, time, urllib.parse
from concurrent.futures import ThreadPoolExecutor

TABLES = pathlib.Path(__file__).resolve().parent.parent / "tables"
PASSWORD = "a long password"


def call(method, path, body=None, token=None, status=None):
    connection = http.client.HTTPConnection("127.0.0.1", int(os.environ["PORT"]), timeout=60)
    headers = {"content-type": "application/json"}
    if token:
        headers["authorization"] = "Bearer " + token
    sent = None if body is None else json.dumps(body)
    connection.request(method, urllib.parse.quote(path, safe="/?=&"), sent, headers)
    reply = connection.getresponse()
    text = reply.read()
    connection.close()
    assert reply.status == status if status else reply.status < 300, (path, reply.status, text)
    return json.loads(text) if text else None


def timed(label, work):
    began = time.monotonic()
    result = work()
    print(f"{label}: {(time.monotonic() - began) * 1000:.0f} ms", flush=True)
    return result


def in_parallel(work, items, at_once=4):
    with ThreadPoolExecutor(at_once) as pool:
        return list(pool.map(work, items))


class Server:
    """The built server, which runs for the length of a `with` block."""

    def __init__(self, **more_settings):
        self.settings = dict(os.environ, ADMIN_NAME="admin", ADMIN_PASSWORD=PASSWORD, **more_settings)

    def __enter__(self):
        self.start()
        return self

    def __exit__(self, *_):
        self.kill()

    def start(self):
        self.process = subprocess.Popen(
            [os.environ["PROGRAM"]], env=self.settings, stdout=subprocess.PIPE, stderr=open("log", "a"))
        assert self.process.stdout.readline(), "the server didn't start"

    def kill(self):
        self.process.kill()
        self.process.wait()

    def restart(self):
        self.kill()
        self.start()


@contextlib.contextmanager
def sample_board(**more_settings):
    """Runs a new board that has all the sample tables. Gives its server and the admin's token."""
    with Server(**more_settings) as server:
        admin = log_in("admin")
        for file in sorted(TABLES.glob("*/*.json")):
            call("PUT", f"/{file.parent.name}/{file.stem}", json.loads(file.read_text()), admin)
        call("PUT", "/variations", json.loads((TABLES / "variations.json").read_text()), admin)
        yield server, admin


@contextlib.contextmanager
def saved_board(archive):
    """Runs the server on the data that an older release saved."""
    with tarfile.open(pathlib.Path(__file__).with_name(archive)) as saved:
        os.mkdir("data", 0o700)
        for file in saved:
            pathlib.Path(file.name).write_bytes(saved.extractfile(file).read())
    with Server(DATA="data"):
        yield


def log_in(name):
    return call("POST", "/login", {"name": name, "password": PASSWORD})["token"]


def join(name, full_name=""):
    return call("POST", "/join", {"name": name, "password": PASSWORD, "full_name": full_name})


def publish(token, text):
    return call("POST", "/posts", {"text": text}, token)


def outcomes(post):
    return [(it["text"], it["start"], it["end"], it["status"]) for it in post["mentions"]]


def inbox_pages(token):
    pages, after = [], ""
    while after is not None:
        page = call("GET", "/inbox?limit=200&from=" + after, token=token)
        pages.append(page["items"])
        after = page["next"]
    return pages
