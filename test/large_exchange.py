#!/usr/bin/env python3
"""Runs the built program on 100,000 plants: first as one line that's a single chain of cuttings
through 20 households, each at its quota, and then as 100,000 lines of one plant. It also has
one member store all that they can."""
from concurrent.futures import ThreadPoolExecutor

from exchange import HOUSEHOLDS, LAST, ORGANIZER, QUOTA, call, fill, fill_one_line, running, send

KEYS_A_DAY = 20_000


def one_long_line(first, last):
    fill_one_line()
    refusal = call(first, "POST", "/plants", {"label": "one more", "origin": "acquired"}, 409)
    assert refusal["code"] == "too_many_plants"

    call(first, "PUT", "/plants/1/death", {})
    offers = call(first, "GET", "/plants/1/replacements")["items"]
    assert [offer["household"]["id"] for offer in offers] == list(range(1, HOUSEHOLDS + 1))
    assert offers[-1]["via"] == list(range(LAST - QUOTA + 1, 0, -1))

    call(first, "PUT", f"/plants/{LAST}/identification", {"name": "Arp"})
    line = {"safety": "safe", "identified_as": "Arp", "has_clash": True}
    assert call(first, "GET", "/plants/1")["line"] == line
    assert call(first, "GET", "/plants")["items"][99]["line"] == line
    assert call(first, "GET", "/lines?has_clash=true")["items"][0]["living_plants"] == LAST - 1
    assert call(first, "GET", "/lines/1/new-keepers")["items"] == []

    call(first, "PUT", "/plants/1/origin", {"origin": "sowing", "parent_id": LAST}, 409)
    call(last, "PUT", f"/plants/{LAST}/origin", {"origin": "cutting", "parent_id": LAST - 2})
    call(first, "PUT", "/plants/2/origin", {"origin": "sowing", "parent_id": 1})
    assert call(first, "GET", "/lines/2")["living_plants"] == LAST - 1
    assert call(first, "GET", "/lines/1")["safety"] == "lost"


def many_identifications(greedy, other):
    """One expert identifies plants of the long line until they're refused, and every read of
    that line still has to work."""
    for n in range(1, LAST + 1):
        # The names all differ, and grow when they're normalized. Half of each note is as large as
        # it can be in memory, and half as large as it can be in JSON.
        opinion = {"name": f"{n:06}" + "\U0001d160" * 194, "note": "🌿\x01" * 1000}
        status, _ = send(greedy, "PUT", f"/plants/{n}/identification", opinion)
        if status != 200:
            assert status == 409
            break

    for path in [
        "/plants", "/plants/2", "/plants/2/replacements",
        "/lines", "/lines?has_clash=true", "/lines/2", "/lines/2/new-keepers",
    ]:
        call(other, "GET", path)


def many_short_lines(first):
    fill("'acquired'", "null::bigint", "null::bigint")
    assert len(call(first, "GET", "/lines?safety=at_risk")["items"]) == 100
    assert call(first, "GET", "/lines?safety=safe")["items"] == []
    assert call(first, "GET", "/lines?has_clash=true")["items"] == []
    assert len(call(first, "GET", "/lines/1/new-keepers")["items"]) == 10
    call(ORGANIZER, "PUT", "/households/1/departure", status=204)
    assert len(call(ORGANIZER, "GET", "/lines?safety=lost")["items"]) == 100


def many_keys(greedy, other):
    def write(n):
        return send(greedy, "PATCH", f"/plants/{LAST}", {}, key=f"key-{n}")[0]

    with ThreadPoolExecutor(4) as pool:
        assert set(pool.map(write, range(KEYS_A_DAY))) == {200}

    # No route stores another reply for them, but each still works without a key.
    acquired = {"origin": "acquired"}
    made = call(greedy, "PUT", "/plants/1/identification", {"name": "Arp"})
    for method, path, body, usual in [
        ("PATCH", f"/plants/{LAST}", {}, 200),
        ("PATCH", f"/households/{HOUSEHOLDS}", {}, 200),
        ("POST", "/plants", {"label": "one more", **acquired}, 409),
        ("POST", f"/plants/{QUOTA + 1}/requests", {"label": "sprig"}, 201),
        ("PUT", "/requests/1/status", {"status": "cancelled"}, 200),
        ("PUT", f"/plants/{LAST}/rooted", None, 200),
        ("DELETE", f"/plants/{LAST}/rooted", None, 409),
        ("PUT", f"/plants/{LAST}/death", {}, 200),
        ("DELETE", f"/plants/{LAST}/death", None, 200),
        ("PUT", f"/plants/{LAST}/origin", acquired, 200),
        ("PUT", f"/plants/{LAST}/identification", {"name": "Arp"}, 200),
        ("DELETE", f"/identifications/{made['id']}", None, 204),
    ]:
        call(greedy, method, path, body, 429, key="one-more")
        call(greedy, method, path, body, usual)
    call(other, "PATCH", "/households/2", {}, key="one-more")


with running() as tokens:
    one_long_line(tokens[0], tokens[-1])
    many_identifications(tokens[1], tokens[0])
    many_short_lines(tokens[0])
    many_keys(tokens[-1], tokens[1])
