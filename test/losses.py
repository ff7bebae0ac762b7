#!/usr/bin/env python3
"""Runs the built program on one line of 100,000 plants. The first page has five dead plants of each
household, and every other plant was made by a request that named one of those."""
from exchange import HOUSEHOLDS, LAST, LONGEST_NAME, ORGANIZER, call, psql, running

PAGE = 100
SOURCE = PAGE + 1  # Household 1's first piece, which it can spare.


def fill_losses():
    """Plant n is the piece of request n, and replaces the lost plant that's n's place in a page.
    The last place is left free, for a request of household 20."""
    psql(f"""
        insert into plant (id, household_id, label, variety, origin, parent_id, inherited_line_id,
          can_spare, status, died_on)
        select n, (n - 1) % {HOUSEHOLDS} + 1, '{LONGEST_NAME}', '{LONGEST_NAME}',
          case n when 1 then 'acquired' else 'cutting' end, nullif(n - 1, 0),
          case when n > 1 then 1 end, n > {PAGE},
          case when n > {PAGE} then 'alive' else 'dead' end,
          case when n <= {PAGE} then date '2026-01-01' end
        from generate_series(1, {LAST - 1}) n;
        select setval('plant_id_seq', {LAST - 1});
        analyze plant;
        insert into request (id, plant_id, giver_id, asker_id, label, origin, replaces_id)
        select n, n - 1, (n - 2) % {HOUSEHOLDS} + 1, (n - 1) % {HOUSEHOLDS} + 1, '{LONGEST_NAME}',
          'cutting', (n - 1) % {PAGE} + 1
        from generate_series({PAGE + 1}, {LAST - 1}) n;
        select setval('request_id_seq', {LAST - 1});
        update request set status = 'promised';
        update request set status = 'received', new_plant_id = id;
        analyze request;
        """)


def successors_at(path):
    return [plant["replaced_by"] for plant in call(ORGANIZER, "GET", path)["items"]]


def reads():
    lowest = list(range(PAGE + 1, 2 * PAGE + 1))
    assert successors_at("/plants") == successors_at("/plants?status=dead") == lowest
    assert successors_at("/plants?status=alive") == [None] * PAGE
    assert call(ORGANIZER, "GET", "/plants/1")["replaced_by"] == PAGE + 1
    requests = call(ORGANIZER, "GET", "/requests")["items"]
    assert [request["replaces_id"] for request in requests] == list(range(1, PAGE + 1))


def last_piece(giver, asker):
    path = f"/plants/{SOURCE}/requests"
    refusal = call(asker, "POST", path, {"label": LONGEST_NAME, "replaces_id": 1}, 400)
    assert refusal["field"] == "replaces_id"
    asked = call(asker, "POST", path, {"label": LONGEST_NAME, "replaces_id": PAGE}, 201)
    path = f"/requests/{asked['id']}/status"
    call(giver, "PUT", path, {"status": "promised"})
    piece = call(asker, "PUT", path, {"status": "received"})["new_plant_id"]
    call(asker, "PUT", f"/plants/{piece}/rooted")
    assert call(asker, "GET", f"/plants/{PAGE}")["replaced_by"] == 2 * PAGE
    call(asker, "DELETE", f"/plants/{2 * PAGE}/rooted")
    assert call(asker, "GET", f"/plants/{PAGE}")["replaced_by"] == 3 * PAGE
    call(asker, "PUT", f"/plants/{2 * PAGE}/rooted")
    assert call(asker, "GET", f"/plants/{PAGE}")["replaced_by"] == 2 * PAGE
    call(asker, "PUT", f"/plants/{2 * PAGE}/death", {})
    assert call(asker, "GET", f"/plants/{PAGE}")["replaced_by"] == 3 * PAGE


def departure():
    call(ORGANIZER, "PUT", "/households/1/departure", status=204)
    assert successors_at("/plants?household_id=1&status=dead") == [None] * (PAGE // HOUSEHOLDS)


with running() as tokens:
    fill_losses()
    reads()
    last_piece(tokens[0], tokens[-1])
    departure()
