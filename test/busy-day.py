#!/usr/bin/env python3
"""Sends records that want the same piles at the same time, and checks that none deadlocks.

Postgres takes a second to notice a deadlock, and other requests pile up behind it. A scene doesn't
show one, since its transactions don't really write at the same time.
"""
from api import LOG, books, call, post_all, running_server

SCHOOLS = (1, 2)


def set_up():
    call("POST", "/titles", dict(name="Algebra"))
    call("POST", "/editions", dict(title_id=1, number=1, price=50, in_print=True))
    for school in SCHOOLS:
        call("POST", "/schools", dict(name=f"School {school}"))
        call("POST", f"/schools/{school}/receipts", books(1, 10_000))


def send_together(requests):
    post_all(requests)
    with open(LOG) as log:
        assert "deadlock" not in log.read(), "some requests deadlocked"


def swap_piles():
    for _ in range(20):
        send_together([("/schools/1/transfers", books(1, 1, to_school_id=2)),
                       ("/schools/2/transfers", books(1, 1, to_school_id=1))] * 8)


with running_server():
    set_up()
    swap_piles()
