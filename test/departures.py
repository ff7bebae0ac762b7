#!/usr/bin/env python3
"""Has the organizer correct the plants of households that have left, in a line of 100,000: once to
move nearly all of them, and once just as the household returns."""
import subprocess
import time
from concurrent.futures import ThreadPoolExecutor
from subprocess import PIPE

from exchange import (
    HOUSEHOLDS, LAST, LONGEST_NAME, ORGANIZER, PSQL, QUOTA, call, fill_one_line, psql, running,
)

SOWING = {"origin": "sowing"}


def largest_correction(other):
    call(ORGANIZER, "PUT", "/households/1/departure", status=204)
    details = dict.fromkeys(["name", "neighborhood", "contact"], LONGEST_NAME)
    assert call(ORGANIZER, "PATCH", "/households/1", details)["contact"] == LONGEST_NAME
    assert call(other, "GET", "/households")["items"][0]["contact"] is None

    call(ORGANIZER, "PUT", "/plants/2/origin", SOWING)
    line = call(other, "GET", "/lines/2")
    assert line["living_plants"] == LAST - QUOTA
    assert line["keepers"] == list(range(2, HOUSEHOLDS + 1))
    assert call(other, "GET", "/plants/1/replacements")["items"] == []


def wait_until_blocked(count, unless):
    """Waits until that many transactions are waiting for a lock, or that request has ended."""
    query = """select count(*) from pg_stat_activity
        where datname = current_database() and wait_event_type = 'Lock'"""
    while not unless.done() and int(psql(query)) < count:
        time.sleep(0.02)


def return_during_a_correction(member):
    """The plant is dead, so the return doesn't write it. Still the return has to wait, or the
    organizer would change a plant of a household that's back."""
    plant, departure = f"/plants/{LAST}", f"/households/{HOUSEHOLDS}/departure"
    call(member, "PUT", f"{plant}/death", {})
    call(ORGANIZER, "PUT", departure, status=204)

    # A lock on the plant holds the correction up, until psql ends with this block.
    with ThreadPoolExecutor(2) as pool, subprocess.Popen(PSQL, stdin=PIPE, stdout=PIPE) as locker:
        locker.stdin.write(f"begin; select id from plant where id = {LAST} for update;\n".encode())
        locker.stdin.flush()
        assert int(locker.stdout.readline()) == LAST
        correction = pool.submit(call, ORGANIZER, "PUT", f"{plant}/origin", SOWING)
        wait_until_blocked(1, unless=correction)
        comeback = pool.submit(call, ORGANIZER, "DELETE", departure, status=204)
        wait_until_blocked(2, unless=comeback)
        assert not comeback.done()

    assert correction.result()["status"] == "dead" and comeback.result() is None
    assert call(member, "GET", plant)["origin"] == "sowing"


with running() as tokens:
    fill_one_line()
    largest_correction(tokens[1])
    return_during_a_correction(tokens[-1])
