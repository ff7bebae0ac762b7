#!/usr/bin/env python3
"""Runs the built program on 100,000 open requests, which is all that 20 households can make. Most
are to one household, which then leaves. Their plants are first separate lines, and then one."""
from concurrent.futures import ThreadPoolExecutor

from exchange import (
    HOUSEHOLDS, LAST, LONGEST_NAME, ORGANIZER, QUOTA, call, fill, fill_one_line, psql, running,
)

PIECE = {"label": LONGEST_NAME}


def fill_requests():
    """Household 1 asks for all of 2's plants, and the rest for all of 1's."""
    psql(f"""
        delete from plant where id = {LAST};
        select setval('plant_id_seq', {LAST});
        insert into request (plant_id, giver_id, asker_id, label, origin)
        select plant.id, household_id, asker, '{LONGEST_NAME}', 'cutting'
        from generate_series(1, {HOUSEHOLDS}) asker
          join plant on household_id = case asker when 1 then 2 else 1 end
        order by asker, plant.id;
        analyze request;
        """)


def ids_at(path):
    return [item["id"] for item in call(ORGANIZER, "GET", path)["items"]]


def reads():
    assert call(ORGANIZER, "GET", "/lines/1")["rescuers"] == list(range(2, HOUSEHOLDS + 1))
    assert ids_at("/lines?has_rescuers=true")[0] == 1
    assert ids_at("/lines?safety=at_risk&has_rescuers=false")[0] == 2 * QUOTA + 1
    assert ids_at("/lines?has_rescuers=false&has_clash=true") == []
    assert ids_at("/lines/1/new-keepers") == []
    assert len(ids_at("/plants")) == 100
    assert len(ids_at("/requests?plant_id=1")) == HOUSEHOLDS - 1
    assert ids_at("/requests?giver_id=1&status=asked")[0] == QUOTA + 1
    assert ids_at("/requests?status=received") == []


def last_piece(giver, asker):
    """The asker has made all the requests that it can, and has a place for one more plant."""
    refusal = call(asker, "POST", f"/plants/{QUOTA + 1}/requests", PIECE, 409)
    assert refusal["code"] == "too_many_requests"
    first, second = [f"/requests/{id}/status" for id in (LAST - 1, LAST)]
    for path in first, second:
        call(giver, "PUT", path, {"status": "promised"})

    with ThreadPoolExecutor(8) as pool:
        replies = pool.map(lambda _: call(asker, "PUT", first, {"status": "received"}), range(8))
        [piece] = {reply["new_plant_id"] for reply in replies}

    assert call(asker, "PUT", second, {"status": "received"}, 409)["code"] == "too_many_plants"
    assert call(asker, "PUT", f"/plants/{piece}/rooted")["label"] == LONGEST_NAME


def lapses(giver):
    call(giver, "PATCH", "/households/1", {"name": "busy"})
    call(giver, "PUT", "/plants/1/death", {})
    assert len(ids_at("/requests?status=lapsed")) == HOUSEHOLDS - 1
    call(ORGANIZER, "PUT", "/households/1/departure", status=204)
    assert ids_at("/requests?status=asked") == ids_at("/requests?status=promised") == []
    assert ids_at("/lines?has_rescuers=true") == []
    call(ORGANIZER, "DELETE", "/households/1/departure", status=204)


def one_long_line(asker):
    """All but the first two households' plants are rooting."""
    fill_one_line()
    psql("""update plant set status = 'rooting', has_rooted = false, can_spare = false
        where household_id > 2""")
    fill_requests()
    line = call(asker, "GET", "/lines?has_rescuers=true")["items"][0]
    assert line["keepers"] == [1, 2] and line["rescuers"] == list(range(3, HOUSEHOLDS + 1))
    assert len(ids_at("/plants?status=rooting")) == 100
    assert len(call(asker, "GET", f"/plants/{LAST - 1}/replacements")["items"]) == 2
    assert ids_at("/lines/1/new-keepers") == []


with running() as tokens:
    fill("'acquired'", "null::bigint", "null::bigint")
    fill_requests()
    reads()
    last_piece(tokens[0], tokens[-1])
    lapses(tokens[0])
    one_long_line(tokens[-1])
