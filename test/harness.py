"""Starts the built server for a script, and calls it and its database."""
import contextlib, json, os, subprocess, time, urllib.request

TOKEN = "a token for this script only"


def call(path, body=None):
    headers = {"authorization": f"Bearer {TOKEN}", "content-type": "application/json"}
    data = None if body is None else json.dumps(body, separators=(",", ":")).encode()
    with urllib.request.urlopen(urllib.request.Request(os.environ["URL"] + path, data, headers)) as reply:
        return None if reply.status == 204 else json.load(reply)


def timed(label, path, body=None, limit=60):
    start = time.monotonic()
    reply = call(path, body)
    seconds = time.monotonic() - start
    print(f"{label}: {seconds:.2f} s", flush=True)
    assert seconds < limit
    return reply


def best_time(label, path):
    """Returns the reply, and the shortest time of five, which the machine's other work affects least.

    A slow request varies less, so it stops early once its tries have taken 20 s in all.
    """
    seconds = []
    while len(seconds) < 5 and sum(seconds) < 20:
        start = time.monotonic()
        reply = call(path)
        seconds.append(time.monotonic() - start)
    print(f"{label}: {min(seconds):.2f} s", flush=True)
    return reply, min(seconds)


def wait_until_up():
    for _ in range(600):
        try:
            return call("/branches")
        except OSError:
            time.sleep(0.1)
    raise SystemExit("the server didn't start")


@contextlib.contextmanager
def serving():
    server = subprocess.Popen([os.environ["PROGRAM"]], env=os.environ | {"ADMIN_TOKEN": TOKEN})
    try:
        wait_until_up()
        yield
    finally:
        server.terminate()
        server.wait()


def every_allergen():
    return "&".join(f"avoid={name}" for name in call("/allergens")["items"])


def psql(statements):
    command = ["psql", "-qAt", "-v", "ON_ERROR_STOP=1", os.environ["DATABASE_URL"]]
    return subprocess.run(command, check=True, text=True, input=statements, stdout=subprocess.PIPE).stdout
