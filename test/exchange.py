"""Helpers for the scripts that run the built program on 100,000 plants."""
import json
import os
import subprocess
import time
import urllib.error
import urllib.request
from contextlib import contextmanager

HOUSEHOLDS, QUOTA = 20, 5000
LAST = HOUSEHOLDS * QUOTA
ORGANIZER = "the-organizers-token-for-this-script"
LONGEST_NAME = "é" * 200
PSQL = ["psql", os.environ["DATABASE_URL"], "-qAt", "-v", "ON_ERROR_STOP=1"]


def send(token, method, path, body=None, key=None):
    data = None if body is None else json.dumps(body).encode()
    headers = {"authorization": f"Bearer {token}", "content-type": "application/json"}
    if key is not None:
        headers["idempotency-key"] = key
    request = urllib.request.Request(os.environ["URL"] + path, data, headers, method=method)
    try:
        reply = urllib.request.urlopen(request, timeout=180)
    except urllib.error.HTTPError as refusal:
        reply = refusal
    return reply.status, reply.read()


def call(token, method, path, body=None, status=200, key=None):
    began = time.monotonic()
    got, text = send(token, method, path, body, key)
    print(f"{time.monotonic() - began:6.2f} s  {got} {method} {path}", flush=True)
    assert got == status, text[:300]
    return json.loads(text) if text else None


def psql(script):
    return subprocess.check_output(PSQL, input=script.encode())


def wait_until_healthy():
    for _ in range(300):
        try:
            return urllib.request.urlopen(os.environ["URL"] + "/healthz")
        except OSError:
            time.sleep(0.1)
    raise SystemExit("the server didn't start")


def join(name):
    details = {"name": name, "neighborhood": "Isola", "contact": name, "has_room": True}
    household = call(ORGANIZER, "POST", "/households", details, 201)
    details = {"name": name, "household_id": household["id"], "is_expert": True}
    member = call(ORGANIZER, "POST", "/members", details, 201)
    return call(ORGANIZER, "POST", f"/members/{member['id']}/token", status=201)["token"]


def fill(origin, parent, line):
    """Replaces all the plants. Each argument is SQL in terms of the plant's id, n."""
    psql(f"""
        truncate plant cascade;
        insert into plant
          (id, household_id, label, variety, origin, parent_id, inherited_line_id, can_spare)
        select n, (n - 1) / {QUOTA} + 1, '{LONGEST_NAME}', '{LONGEST_NAME}',
          {origin}, {parent}, {line}, true
        from generate_series(1, {LAST}) n;
        analyze plant;
        """)


def fill_one_line():
    """It's a single chain of cuttings, through all the households in turn."""
    fill("case n when 1 then 'acquired' else 'cutting' end", "nullif(n - 1, 0)",
         "case when n > 1 then 1 end")


@contextmanager
def running():
    """Runs the server, and gives the token of a member of each household."""
    settings = {**os.environ, "ORGANIZER_TOKEN": ORGANIZER}
    server = subprocess.Popen([os.environ["PROGRAM"]], env=settings)
    try:
        wait_until_healthy()
        yield [join(f"household {n}") for n in range(HOUSEHOLDS)]
    finally:
        server.terminate()
        server.wait()
