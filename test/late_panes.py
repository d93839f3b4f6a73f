#!/usr/bin/env python3
"""Weighs a large facade with the built program while some of its panes haven't been delivered."""
import random

from harness import BOOK, Site, random_facade


def status_order(site, options):
    exit_code, statuses = site.status(*options)
    assert exit_code == 0
    return [name for name, _ in statuses]


def gross_load(name):
    return 570 + int(name[1:]) % 20


def the_crew_weighs_all_that_it_can_and_finishes_once_the_rest_have_come(count):
    rng = random.Random(1)
    openings, panes = random_facade(rng, count, most_blocks=2)
    late = {pane["name"] for pane in rng.sample(panes, count // 20)}

    # Until the shuffle, a pane only blocks the openings of those before it.
    held_up = set()
    for pane in panes:
        if pane["name"] in late or held_up.intersection(pane["blocks"]):
            held_up.add(pane["opening"])
    ready = {pane["name"] for pane in panes if pane["opening"] not in held_up}
    assert ready and len(held_up) > len(late)
    rng.shuffle(panes)

    options = BOOK + [word for name in sorted(late) for word in ["--late", name]]
    site = Site(openings, panes)
    run = site.start(*options)
    order = status_order(site, options)
    assert set(order[:len(ready)]) == ready
    for name in order[:len(ready)]:
        run.weigh(name, 80, gross_load(name))
    assert run.expect_prompt("tare") in late
    run.stop()

    run = site.start(*options)
    for name in order[len(ready):]:
        run.weigh(name, 80, gross_load(name))
    rows = run.rows()
    assert [row[:2] for row in rows] == [[str(n), name] for n, name in enumerate(order, 1)]

    unset, filled = {pane["name"]: pane for pane in panes}, set()
    for _, name, opening, *_ in rows:
        assert filled.issuperset(unset.pop(name)["blocks"])
        filled.add(opening)
    assert not unset

    run = site.start(*BOOK)
    usual_rows = run.rows()
    assert [row[1] for row in usual_rows] == status_order(site, []) != order
    assert sorted(row[1:] for row in usual_rows) == sorted(row[1:] for row in rows)


the_crew_weighs_all_that_it_can_and_finishes_once_the_rest_have_come(500)
