#!/usr/bin/env python3
"""Enters a large district through the built server, checks its plan, and carries the plan out.

SCHOOLS, TITLES, EDITIONS and CLASSES set the size. CLASSES is for each school and title. The last
POOLED of the titles pool their returns, and have nearly all of their books on loan.
"""
import collections
import os
import random
import time
from concurrent.futures import ThreadPoolExecutor

from api import books, call, post_all, running_server

SCHOOLS = int(os.environ.get("SCHOOLS", 60))
TITLES = int(os.environ.get("TITLES", 6))
POOLED = int(os.environ.get("POOLED", 2))
EDITIONS = int(os.environ.get("EDITIONS", 3))
CLASSES = int(os.environ.get("CLASSES", 5))
rng = random.Random(1)


def timed(method, path, body=None):
    began = time.monotonic()
    with ThreadPoolExecutor(1) as pool:  # A new thread has a connection that hasn't been left idle.
        reply = pool.submit(call, method, path, body).result()
    print(f"{method} {path} took {time.monotonic() - began:.2f} s")
    return reply


def lend_most(title, editions, schools, shelves):
    """Takes nine tenths of the title's copies off `shelves`, and returns the hand-outs that do so."""
    places = [(school["id"], edition["id"]) for school in schools for edition in editions
              if edition["title_id"] == title["id"] and shelves[school["id"], edition["id"]] > 1]
    borrowers = post_all(
        ("/classes", dict(school_id=school, title_id=title["id"], year=2026,
                          name=f"Edition {edition}", students=30))
        for school, edition in places)
    handouts = []
    for place, borrower in zip(places, borrowers):
        copies = shelves[place] * 9 // 10
        shelves[place] -= copies
        handouts.append((f"/classes/{borrower['id']}/handouts", books(place[1], copies)))
    return handouts


def enter_district():
    """Returns the editions by id, and the count on each shelf."""
    schools = post_all(("/schools", dict(name=f"School {i}")) for i in range(SCHOOLS))
    titles = post_all(("/titles", dict(name=f"Title {i}")) for i in range(TITLES))

    # Only a title's newest edition is in print, and for the second title not even that.
    editions = post_all(
        ("/editions", dict(title_id=title["id"], number=number, price=60 + number,
                           in_print=number == EDITIONS and i != 1))
        for i, title in enumerate(titles) for number in range(1, EDITIONS + 1))

    def add_classes(year, count):
        return post_all(
            ("/classes", dict(school_id=school["id"], title_id=title["id"], year=year,
                              name=f"Class {i}", students=rng.randint(18, 34)))
            for i in range(count) for title in titles for school in schools)

    add_classes(2027, CLASSES)
    shelves = {(school["id"], edition["id"]): 1 + rng.randrange(38 * CLASSES // EDITIONS)
               for edition in editions for school in schools}
    owned, handouts = dict(shelves), []
    for borrower in add_classes(2026, 1):
        edition = rng.choice([it for it in editions if it["title_id"] == borrower["title_id"]])
        owned[borrower["school_id"], edition["id"]] += 30
        handouts.append((f"/classes/{borrower['id']}/handouts", books(edition["id"], 30)))
    for title in titles[TITLES - POOLED:]:
        call("PATCH", f"/titles/{title['id']}", dict(pool_returns=True))
        handouts += lend_most(title, editions, schools, shelves)
    post_all((f"/schools/{school}/receipts", books(edition, copies))
             for (school, edition), copies in owned.items())
    post_all(handouts)
    return {edition["id"]: edition for edition in editions}, shelves


def rows(plan, name):
    return [row for title in plan["titles"] for row in title[name]]


def check_rules(plan, editions, shelves):
    classes = rows(plan, "classes")
    assert len(classes) == len({it["class_id"] for it in classes}) == SCHOOLS * TITLES * CLASSES
    for it in classes:
        sources = ("in_hand", "from_school", "transferred", "awaited", "purchased", "short")
        assert sum(it[source] for source in sources) == it["students"]

    sent = collections.Counter()
    for it in rows(plan, "transfers"):
        sent[it["from_school_id"], it["edition_id"]] += it["copies"]
    assert all(copies <= shelves[place] for place, copies in sent.items())

    bought = [(editions[it["edition_id"]], it["copies"]) for it in rows(plan, "purchases")]
    assert all(edition["in_print"] for edition, _ in bought)
    assert plan["totals"]["cost"] == sum(edition["price"] * copies for edition, copies in bought)
    assert plan["totals"]["savings"] > 0


def check_pools(title):
    """Works out a title's pools from its forecast, and compares them with the plan's."""
    needed, awaited, missing = (collections.Counter() for _ in range(3))
    for it in title["classes"]:
        needed[it["school_id"], it["edition_id"]] += it["students"] - it["in_hand"]
        awaited[it["edition_id"]] += it["awaited"]
        missing[it["edition_id"]] += it["purchased"] + it["short"]
    assert sum(it["copies"] for it in title["awaited"]) == sum(awaited.values())
    if not title["title"]["pool_returns"]:
        assert title["pools"] == title["awaited"] == []
        return

    expected, spare = collections.Counter(), collections.Counter()
    for it in call("GET", f"/titles/{title['title']['id']}/forecasts/2027")["stock"]:
        edition = it["edition_id"]
        expected[edition] += it["expected_back"]
        spare[edition] += max(it["expected_back"] - needed[it["school_id"], edition], 0)
    assert title["pools"] == [
        dict(edition_id=edition, expected_back=copies, spare=spare[edition],
             margin=(2 * copies + 99) // 100, awaited=awaited[edition])
        for edition, copies in sorted(expected.items()) if copies]
    for it in title["pools"]:
        left = max(it["spare"] - it["margin"], 0) - it["awaited"]
        assert left == 0 or (left > 0 and missing[it["edition_id"]] == 0)


def carry_out(plan):
    def send(transfers):
        post_all((f"/schools/{it['from_school_id']}/transfers",
                  books(it["edition_id"], it["copies"], to_school_id=it["to_school_id"]))
                 for it in transfers)

    timed("POST", "/plans/2027/assignments")
    transfers = rows(plan, "transfers")
    send(transfers[::2])
    halfway = timed("GET", "/plans/2027")
    assert rows(halfway, "transfers") == transfers[1::2]
    assert rows(halfway, "purchases") == rows(plan, "purchases")

    send(transfers[1::2])
    post_all((f"/schools/{it['school_id']}/receipts", books(it["edition_id"], it["copies"]))
             for it in rows(plan, "purchases"))

    after = timed("GET", "/plans/2027")
    assert rows(after, "transfers") == rows(after, "purchases") == []
    assert after["totals"]["short"] == plan["totals"]["short"]
    assert rows(after, "awaited") == rows(plan, "awaited")


def free_and_assign_again(title_id):
    of_title = SCHOOLS * CLASSES
    for method in ("DELETE", "POST"):
        assert timed(method, "/plans/2027/assignments", dict(title_id=title_id))["classes"] == of_title
    assert timed("DELETE", "/plans/2027/assignments")["classes"] == TITLES * of_title


def close_a_school(plan):
    """Moves the year's classes from one school to another."""
    school_of = {it["class_id"]: it["school_id"] for it in rows(plan, "classes")}
    closed, host = min(school_of.values()), max(school_of.values())
    movers = [id for id, school in school_of.items() if school == closed]
    began = time.monotonic()
    with ThreadPoolExecutor(8) as pool:
        list(pool.map(lambda id: call("PATCH", f"/classes/{id}", dict(school_id=host, name=f"Moved {id}")),
                      movers))
    print(f"{len(movers)} moves took {time.monotonic() - began:.2f} s")

    school_of.update((id, host) for id in movers)
    after = rows(timed("GET", "/plans/2027"), "classes")
    assert sorted((it["class_id"], it["school_id"]) for it in after) == sorted(school_of.items())


with running_server():
    editions, shelves = enter_district()
    plan = timed("GET", "/plans/2027")
    print(plan["totals"])
    check_rules(plan, editions, shelves)
    with ThreadPoolExecutor(1) as fresh:
        list(fresh.map(check_pools, plan["titles"]))
    assert (plan["totals"]["awaited"] > 0) == (POOLED > 0)
    carry_out(plan)
    free_and_assign_again(plan["titles"][0]["title"]["id"])
    close_a_school(plan)
