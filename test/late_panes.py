#!/usr/bin/env python3
"""Weighs a large facade with the built program while some of its panes haven't been delivered."""
import os
import random
import subprocess

from harness import Site

BOOK = ["--book", "book.json"]


def status_order(site, options):
    done = subprocess.run([os.environ["PROGRAM"], "job.json", "--status", *options], cwd=site.folder,
                          capture_output=True, text=True, timeout=60, check=True)
    return [line.split()[1] for line in done.stdout.splitlines()]


def weigh(run, names):
    for name in names:
        assert run.reply("tare", 80) == name
        run.reply("weigh", 570 + int(name[1:]) % 20)


def the_crew_weighs_all_that_it_can_and_finishes_once_the_rest_have_come(count):
    rng = random.Random(1)
    openings = [{"name": f"W{n}", "x_m": rng.randint(-40, 40), "y_m": rng.randint(0, 30)}
                for n in range(count)]
    panes = [{"name": f"P{n}", "opening": f"W{n}", "weight_kg": 500, "rigging_kg": 80,
              "blocks": [f"W{other}" for other in rng.sample(range(n), min(n, 2))]}
             for n in range(count)]
    late = {pane["name"] for pane in rng.sample(panes, count // 20)}

    # Until the shuffle, a pane only blocks the openings of those before it.
    held_up = set()
    for pane in panes:
        if pane["name"] in late or held_up.intersection(pane["blocks"]):
            held_up.add(pane["opening"])
    ready = {pane["name"] for pane in panes if pane["opening"] not in held_up}
    assert ready and len(held_up) > len(late)
    rng.shuffle(panes)

    options = BOOK + [word for name in sorted(late) for word in ["--late", name]]
    site = Site(openings, panes)
    run = site.start(*options)
    order = status_order(site, options)
    assert set(order[:len(ready)]) == ready
    weigh(run, order[:len(ready)])
    assert run.expect_prompt("tare") in late
    run.stop()

    run = site.start(*options)
    weigh(run, order[len(ready):])
    rows = run.rows()
    assert [row[:2] for row in rows] == [[str(n), name] for n, name in enumerate(order, 1)]

    unset, filled = {pane["name"]: pane for pane in panes}, set()
    for _, name, opening, *_ in rows:
        assert filled.issuperset(unset.pop(name)["blocks"])
        filled.add(opening)
    assert not unset

    run = site.start(*BOOK)
    usual_rows = run.rows()
    assert [row[1] for row in usual_rows] == status_order(site, []) != order
    assert sorted(row[1:] for row in usual_rows) == sorted(row[1:] for row in rows)


the_crew_weighs_all_that_it_can_and_finishes_once_the_rest_have_come(500)
