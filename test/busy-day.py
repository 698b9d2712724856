#!/usr/bin/env python3
"""Sends records that want the same piles at the same time, and checks that none deadlocks.

Postgres takes a second to notice a deadlock, and other requests pile up behind it. A scene doesn't
show one, since its transactions don't really write at the same time.
"""
import itertools

from api import LOG, books, call, post_all, running_server

SCHOOLS = (1, 2)  # Each has one class, with the school's id.
WEARS = ("good", "fair")


def set_up():
    call("POST", "/titles", dict(name="Algebra"))
    call("POST", "/editions", dict(title_id=1, number=1, price=50, in_print=True))
    for school in SCHOOLS:
        call("POST", "/schools", dict(name=f"School {school}"))
        call("POST", "/classes", dict(school_id=school, title_id=1, year=2027, name="7A", students=30))
        for wear in WEARS:
            call("POST", f"/schools/{school}/receipts", dict(books(1, 20_000), wear=wear))
            call("POST", f"/classes/{school}/handouts", dict(books(1, 10_000), wear=wear))


def send_together(requests):
    post_all(requests)
    with open(LOG) as log:
        assert "deadlock" not in log.read(), f"these deadlocked: {requests[:2]}"


def swap_piles():
    for _ in range(20):
        send_together([("/schools/1/transfers", books(1, 1, to_school_id=2)),
                       ("/schools/2/transfers", books(1, 1, to_school_id=1))] * 8)


def records_at(school, wear):
    """Each kind of record that changes two piles."""
    one = dict(books(1, 1), wear=wear)
    yield f"/schools/{school}/transfers", dict(one, to_school_id=3 - school)
    yield f"/classes/{school}/handouts", one
    for wear_now in WEARS:
        yield f"/classes/{school}/returns", dict(one, wear_now=wear_now)


def mix_every_kind():
    records = [it for school in SCHOOLS for wear in WEARS for it in records_at(school, wear)]
    for pair in itertools.combinations(records, 2):
        send_together(pair * 8)
    send_together(records * 20)


with running_server():
    set_up()
    mix_every_kind()
    swap_piles()
