#!/usr/bin/env python3
"""Sends records that want the same piles at the same time, and checks that none deadlocks.

Postgres takes a second to notice a deadlock, and other requests pile up behind it. A scene doesn't
show one, since its transactions don't really write at the same time.
"""
import itertools
import random
from concurrent.futures import ThreadPoolExecutor

from api import LOG, books, call, post_all, running_server

SCHOOLS = (1, 2)  # Each has one class, with the school's id.
WEARS = ("good", "fair")


def set_up():
    call("POST", "/titles", dict(name="Algebra"))
    call("POST", "/editions", dict(title_id=1, number=1, price=50, in_print=True))
    for school in SCHOOLS:
        call("POST", "/schools", dict(name=f"School {school}"))
        call("POST", "/classes", dict(school_id=school, title_id=1, year=2027, name="7A", students=30))
        for wear in WEARS:
            call("POST", f"/schools/{school}/receipts", dict(books(1, 20_000), wear=wear))
            call("POST", f"/classes/{school}/handouts", dict(books(1, 10_000), wear=wear))


def send_together(requests):
    replies = post_all(requests)
    with open(LOG) as log:
        assert "deadlock" not in log.read(), f"these deadlocked: {requests[:2]}"
    return replies


def swap_piles():
    for _ in range(20):
        send_together([("/schools/1/transfers", books(1, 1, to_school_id=2)),
                       ("/schools/2/transfers", books(1, 1, to_school_id=1))] * 8)


def records_at(school, wear):
    """Each kind of record that changes two piles."""
    one = dict(books(1, 1), wear=wear)
    yield f"/schools/{school}/transfers", dict(one, to_school_id=3 - school)
    yield f"/classes/{school}/handouts", one
    for wear_now in WEARS:
        yield f"/classes/{school}/returns", dict(one, wear_now=wear_now)


def mix_every_kind():
    records = [it for school in SCHOOLS for wear in WEARS for it in records_at(school, wear)]
    for pair in itertools.combinations(records, 2):
        send_together(pair * 8)
    send_together(records * 20)


def cancel_among_other_records():
    """Each slip and each cancellation is sent twice with one key. They leave the counts as they were."""
    def counts():
        return [call("GET", path) for path in ("/shelves", "/loans", "/titles/1/forecasts/2028")]

    def send_twice(requests):
        replies = send_together([request for request in requests for _ in range(2)])
        assert replies[::2] == replies[1::2]
        return replies[::2]

    slips = [it for school in SCHOOLS for wear in WEARS for it in records_at(school, wear)
             if it[0].startswith("/classes")]
    slips += [(f"/classes/{school}/write-offs", books(1, 1, reason="lost")) for school in SCHOOLS]
    before, standing = counts(), []
    for turn in range(11):
        requests = [(path, body, f"{turn} {i}") for i, (path, body) in enumerate(slips) if turn < 10]
        requests += [(f"/movements/{it['id']}/cancellation", None, f"undo {it['id']}") for it in standing]
        random.Random(turn).shuffle(requests)
        standing = [it for it in send_twice(requests) if it["kind"] != "cancelled"]
    assert counts() == before


def race_moves():
    """Of two requests that can't both be met, one is refused, and its code says why."""
    def codes(*requests):
        replies = pool.map(lambda it: call(*it, statuses=(200, 201, 409)), requests)
        return [reply.get("code") for reply in replies]

    def new_class(school, name):
        body = dict(school_id=school, title_id=1, year=2028, name=name, students=30)
        return f"/classes/{call('POST', '/classes', body)['id']}"

    with ThreadPoolExecutor(2) as pool:
        for turn in range(50):
            mover, other = new_class(1, f"A{turn}"), new_class(2, f"B{turn}")
            assert codes(("PATCH", mover, dict(school_id=2)),
                         ("PATCH", other, dict(name=f"A{turn}"))) in (
                [None, "name_taken"], ["name_taken", None])

            mover = new_class(1, f"C{turn}")
            call("POST", f"{mover}/handouts", books(1, 1))
            returned = call("POST", f"{mover}/returns", books(1, 1, wear_now="good"))
            assert codes(("PATCH", mover, dict(school_id=2)),
                         ("POST", f"/movements/{returned['id']}/cancellation")) in (
                [None, "other_school"], ["books_on_loan", None])
    with open(LOG) as log:
        assert "deadlock" not in log.read()


with running_server():
    set_up()
    mix_every_kind()
    swap_piles()
    cancel_among_other_records()
    race_moves()
