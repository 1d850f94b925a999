"""What the scripts here share: starting the built server, and calling it as the chief examiner."""
import contextlib
import json
import os
import subprocess
import time
import urllib.error
import urllib.request

TOKEN = "the-chief-examiner's-test-token"
BOUNDARIES = [{"grade": "pass", "percent": 25}, {"grade": "fail", "percent": 0}]


def call(method, path, body=None, timed=False):
    request = urllib.request.Request(
        os.environ["URL"] + path,
        method=method,
        data=None if body is None else json.dumps(body).encode(),
        headers={"authorization": f"Bearer {TOKEN}", "content-type": "application/json"},
    )
    started = time.monotonic()
    try:
        with urllib.request.urlopen(request, timeout=600) as response:
            reply = response.read()
    except urllib.error.HTTPError as error:
        raise SystemExit(f"{method} {path}: {error.code} {error.read()[:300]}")
    if timed:
        print(f"{method} {path}: {time.monotonic() - started:.2f} s, {len(reply):,} bytes")
    return json.loads(reply) if reply else None


def wait_until_ready():
    for _ in range(600):
        try:
            return urllib.request.urlopen(os.environ["URL"] + "/healthz").close()
        except OSError:
            time.sleep(0.1)
    raise SystemExit("the server didn't start")


def take_paper(questions, boundaries=BOUNDARIES, timed=False):
    """Returns the paper's id and its items, whose orders the server draws."""
    items = [{"question_id": question} for question in questions]
    scheme = call("POST", "/papers", {"title": "Big", "boundaries": boundaries, "items": items}, timed)
    path = f"/papers/{scheme['paper']['id']}"
    edition = call("GET", path, timed=timed)["edition"]
    call("POST", path + "/take", {"edition": edition, "scheme_edition": scheme["scheme_edition"]}, timed)
    call("POST", path + "/open", timed=timed)
    return scheme["paper"]["id"], scheme["items"]


@contextlib.contextmanager
def running():
    server = subprocess.Popen([os.environ["PROGRAM"]], env={**os.environ, "ADMIN_TOKEN": TOKEN})
    try:
        wait_until_ready()
        yield
    finally:
        server.terminate()
        server.wait()
