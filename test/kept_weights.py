#!/usr/bin/env python3
"""Weighs a job over several runs of the built program, with a real book and the real C library."""
import json
import random

from harness import BOOK, CRASHED, Site, random_facade

P3_ENTRY = {"pane": "P3", "listed_kg": 410.0, "listed_rigging_kg": 60.0,
            "tare_kg": 60.0, "weight_kg": 412.5}


def example_job(cell_range=2000):
    """example/job.json, moved to where the harness has its crane."""
    openings = [{"name": f"W{n}", "x_m": x_m, "y_m": 2} for n, x_m in [(1, 3), (2, 7.5), (3, 12)]]
    panes = [{"name": "P1", "opening": "W1", "weight_kg": 620, "rigging_kg": 85, "blocks": ["W2"]},
             {"name": "P2", "opening": "W2", "weight_kg": 480, "rigging_kg": 85, "blocks": ["W3"]},
             {"name": "P3", "opening": "W3", "weight_kg": 410, "rigging_kg": 60}]
    return Site(openings, panes, [(6, 1500), (10, 900), (14, 550)], cell_range)


def entries(site):
    return json.loads((site.folder / "book.json").read_text())["weighings"]


def a_job_is_finished_after_a_stop_or_a_kill_and_a_pane_is_weighed_again():
    for is_killed in [False, True]:
        site = example_job()
        run = site.start(*BOOK)
        run.weigh("P3", 60, 472.5)
        assert run.expect_prompt("tare") == "P2"
        if is_killed:
            run.process.kill()
        else:
            run.type("stop")
        assert run.process.wait(timeout=60) == (-9 if is_killed else 3)
        assert entries(site) == [P3_ENTRY]

        run = site.start(*BOOK)
        run.weigh("P2", 85, "lost")
        run.expect_setback(CRASHED)
        run.weigh("P2", 85, 563)
        run.weigh("P1", 85, 706)
        assert run.lines() == [
            "   1  P3    W3        10.817        550.0        412.5        60.0       77.5",
            "   2  P2    W2         7.500        900.0        478.0        85.0      337.0",
            "   3  P1    W1         6.000       1500.0        621.0        85.0      794.0",
        ]

    run = site.start(*BOOK, "--again", "P2")
    run.weigh("P2", 90.01, 570.01)
    lines = run.lines()
    assert lines[1].split()[5:] == ["480.0", "90.1", "329.9"]
    assert lines[3:] == ["Check P2: its rigging measured 90.1 kg, but is listed at 85.0 kg."]
    assert {entry["pane"]: (entry["tare_kg"], entry["weight_kg"]) for entry in entries(site)} == {
        "P1": (85, 621), "P2": (90.1, 480), "P3": (60, 412.5)}


def a_pane_that_is_too_heavy_is_kept_until_the_crane_moves():
    site = example_job()
    run = site.start(*BOOK)
    run.weigh("P3", 60, 555)
    refusal = run.refusal()
    assert entries(site) == [P3_ENTRY | {"weight_kg": 495}]
    assert site.status(*BOOK) == (1, [("P3", "too heavy"), ("P2", "to weigh"), ("P1", "to weigh")])

    run = site.start(*BOOK)
    assert run.refusal() == refusal

    job = json.loads((site.folder / "job.json").read_text())
    job["crane"]["x_m"] += 4.5
    (site.folder / "job.json").write_text(json.dumps(job))
    run = site.start(*BOOK)
    run.weigh("P2", 85, 563)
    run.weigh("P1", 85, 706)
    assert run.rows()[0] == ["1", "P3", "W3", "7.500", "900.0", "495.0", "60.0", "345.0"]


def an_overload_ends_every_run_that_shares_its_book():
    site = example_job()
    waiting = site.start(*BOOK)
    waiting.expect_prompt("tare")

    run = site.start(*BOOK)
    run.weigh("P3", 60, 472.5)
    run.weigh("P2", 85, 1000)
    refusal = run.refusal()

    site.load_file.write_text("60\n")
    waiting.type("tare")
    assert waiting.refusal() == refusal
    assert [entry["weight_kg"] for entry in entries(site)] == [412.5, 915]


def a_failed_attempt_is_not_kept():
    site = example_job()
    run = site.start(*BOOK)
    run.weigh("P3", 60, 472.5)
    run.weigh("P2", 85, 85.2)
    run.expect_setback("under half")
    run.weigh("P2", 85, 2100)
    assert "over the cell's range" in run.refusal()
    assert entries(site) == [P3_ENTRY]


def a_load_at_the_range_is_still_used_once_its_figures_are_rounded_up():
    site = example_job(cell_range=705)
    run = site.start(*BOOK)
    run.weigh("P3", -0.3, 410)
    run.weigh("P2", 85, 563)
    run.weigh("P1", 84.999, 705)
    lines = run.lines()
    assert (entries(site)[2]["tare_kg"], entries(site)[2]["weight_kg"]) == (85, 620.1)

    run = site.start(*BOOK)
    assert run.lines() == lines


def a_large_facade_gives_the_same_order_in_one_run_or_many(count):
    rng = random.Random(1)
    openings, panes = random_facade(rng, count, most_blocks=3)
    rng.shuffle(panes)
    grams = {pane["name"]: (rng.randint(-20_000, 170_000), rng.randint(450_000, 700_000))
             for pane in panes}

    def weigh_next(run):
        pane = run.expect_prompt("tare")
        tare, gross = grams[pane]
        run.site.load_file.write_text(f"{tare / 1000}\n")
        run.type("tare")
        run.reply("weigh", gross / 1000)

    one_run = Site(openings, panes).start()
    for _ in range(count):
        weigh_next(one_run)
    lines = one_run.lines()
    order = [line.split()[1] for line in lines[:count]]

    site = Site(openings, panes)
    run = site.start(*BOOK)
    for done in range(1, count + 1):
        weigh_next(run)
        if done % 70 == 0 and done < count:
            run.expect_prompt("tare")
            run.process.kill()
            run.process.wait(timeout=60)
            progress = ["weighed"] * done + ["to weigh"] * (count - done)
            assert site.status(*BOOK) == (0, list(zip(order, progress)))
            run = site.start(*BOOK)
            assert run.wait_for("left") == f"{count - done:,} panes left to weigh.\n"
    assert run.lines() == lines


a_job_is_finished_after_a_stop_or_a_kill_and_a_pane_is_weighed_again()
a_pane_that_is_too_heavy_is_kept_until_the_crane_moves()
an_overload_ends_every_run_that_shares_its_book()
a_failed_attempt_is_not_kept()
a_load_at_the_range_is_still_used_once_its_figures_are_rounded_up()
a_large_facade_gives_the_same_order_in_one_run_or_many(500)
