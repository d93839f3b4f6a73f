#!/usr/bin/env python3
"""Plays the crew and the radio receiver against the built program and the real C library."""
import itertools
import math
import os
import random
import shutil
from decimal import ROUND_CEILING, Decimal
from pathlib import Path

from harness import CHART, CRASHED, ONE_LIFT, Site, one_pane, random_facade


def one_session_survives_every_mishap():
    run = one_pane().start()
    for _ in range(12):
        run.reply("tare", "lost")
        run.expect_setback(CRASHED)

    for zero, gross, reason in [
        (85, "lost", CRASHED),
        (-1500, 500.1, CRASHED),  # The library passes this on, and the guard on readings stops it.
        (85, -2000.1, "the load is outside the cell's range"),
        (85, "7.0.5", "garbled"),
        (85, "705\n706", "garbled"),
        (85, "", "garbled"),
        (85, "0x2C1", "garbled"),
        (85, "7e2", "garbled"),
        (85, "705 lb", "garbled"),
        (85, "70\x005", "garbled"),
        (85, "0" * 61 + "705", "garbled"),  # Cut off at the library's buffer, this would be 70.
        (85, "185." + "0" * 58 + "\n705", "garbled"),  # The first line just fills that buffer.
        (85, 85, "the cell read 0.0 kg"),
        (85, 84.75, "the cell read -0.2 kg"),
    ]:
        run.weigh("P", zero, gross)
        run.expect_setback(reason)

    run.weigh("P", "85.1\r", 705.101)  # The extra gram rounds the weight up.
    assert run.rows() == [["1", "P", "W", "5.000", "1900.0", "620.1", "85.1", "1194.8"]]


def a_receiver_may_make_its_folder_again_after_a_dropped_link():
    run = one_pane().start()
    run.reply("tare", "lost")
    run.expect_setback(CRASHED)

    shutil.rmtree(run.site.load_file.parent)
    run.expect_prompt("tare")
    run.type("tare")
    run.expect_setback("the receiver's load file can't be opened")

    run.site.load_file.parent.mkdir()
    run.weigh("P", 85, 705)
    assert run.rows() == [ONE_LIFT]


def a_load_with_anything_after_it_is_never_used():
    run = one_pane().start()
    for padding, later in itertools.product(range(130), ["705", "lost"]):
        for stale in ["0" * padding + "185\n", "185" + "\n" * (padding + 1),
                      "0" * padding + "185\r\n"]:
            run.weigh("P", 85, stale + later)
            run.expect_setback("garbled")

    run.weigh("P", 85, "705".zfill(62))  # The longest line that the library takes.
    assert run.rows() == [ONE_LIFT]


def the_range_is_the_jobs_own():
    run = one_pane(cell_range=705).start()
    for zero, gross, reason in [
        # The guard stops a difference beyond the range. The library stops such a gross load, even
        # once it has been opened again after a crash.
        (-85, 620.1, CRASHED),
        (85, -620.1, CRASHED),
        (85, -620, "the cell read -705.0 kg"),
        (85, "lost", CRASHED),
        (-85, -705.001, "the load is outside the cell's range"),
    ]:
        run.weigh("P", zero, gross)
        run.expect_setback(reason)

    run.weigh("P", 85, 705)
    assert run.rows() == [ONE_LIFT]

    run = one_pane(cell_range=705).start()
    run.reply("tare", "lost")
    run.expect_setback(CRASHED)
    run.reply("tare", 705.001)
    run.expect_setback("the load is outside the cell's range")
    run.weigh("P", 85, 705.001)
    assert "over the cell's range of 705.0 kg" in run.refusal()


def loads_go_to_the_nearest_gram_and_figures_round_up():
    zeros = ["-0.3", "0", "85.0004", "85.0006", "85.099"]
    grosses = ["704.9994", "705", "705.0004", "705.0006", "705.0014", "705.099", "+705.1",
               "705.1996"]
    pairs = list(itertools.product(zeros, grosses))
    run = Site([{"name": f"W{n}", "x_m": 3, "y_m": 1} for n in range(len(pairs))],
               [{"name": f"P{n}", "opening": f"W{n}", "weight_kg": 620, "rigging_kg": 85}
                for n in range(len(pairs))]).start()
    for n, (zero, gross) in enumerate(pairs):
        run.weigh(f"P{n}", zero, gross)

    rows = run.rows()
    for n, (zero, gross) in enumerate(pairs):
        net = round(Decimal(gross), 3) - round(Decimal(zero), 3)
        assert Decimal(rows[n][5]) == net.quantize(Decimal("0.1"), ROUND_CEILING), (zero, gross)
        tare = round(Decimal(zero), 3).quantize(Decimal("0.1"), ROUND_CEILING)
        assert Decimal(rows[n][6]) == max(85, tare), (zero, gross)


def the_library_leaves_no_file_open():
    run = one_pane().start()
    run.reply("tare", 85)
    run.expect_prompt("weigh")
    [library] = run.library_processes()
    for handle in Path(f"/proc/{library}/fd").iterdir():
        assert handle.resolve() != run.site.load_file.resolve()

    run.site.load_file.write_text("705\n")
    run.type("weigh")
    assert run.rows() == [ONE_LIFT]


def an_order_that_is_lost_exits_with_3():
    reader, writer = os.pipe()
    os.close(reader)
    with open(writer, "w") as closed_pipe, open(os.devnull) as read_only:
        for output in [closed_pipe, read_only]:
            run = one_pane().start(output=output)
            run.weigh("P", 85, 705)
            run.wait_for("glazing: the lift order wasn't printed in full")
            assert run.process.wait(timeout=60) == 3


def replies_that_cannot_be_read_end_the_run():
    with open(os.devnull, "w") as write_only:
        run = one_pane().start(replies=write_only)
    run.wait_for("The reply couldn't be read")
    assert run.process.stderr.readline() == "glazing: stopped before pane P was weighed\n"
    assert run.process.wait(timeout=60) == 3


def a_large_facade_keeps_every_rule(count):
    rng = random.Random(1)
    openings, panes = random_facade(rng, count, most_blocks=3, listed=lambda: {
        "weight_kg": rng.randint(300, 700), "rigging_kg": rng.randint(0, 150)})
    rng.shuffle(panes)
    unset = {pane["name"]: pane for pane in panes}
    places = {opening["name"]: opening for opening in openings}

    run = Site(openings, panes).start()
    measured = {}
    while len(measured) < count:
        zero = rng.randint(-20, 170)
        name = run.reply("tare", zero)
        assert name not in measured, "a weight was lost"
        weight = unset[name]["weight_kg"] + rng.randint(-9, 9)
        if rng.random() < 0.02:
            run.reply("weigh", "lost")
            run.expect_setback(CRASHED)
        else:
            assert run.reply("weigh", zero + weight) == name
            measured[name] = weight, max(zero, unset[name]["rigging_kg"])

    lines = run.lines()
    filled, warnings = set(), []
    for _, name, opening, *numbers in map(str.split, lines[:count]):
        pane = unset.pop(name)
        assert opening == pane["opening"] and filled.issuperset(pane["blocks"])
        filled.add(opening)

        distance = math.hypot(places[opening]["x_m"] - 3, places[opening]["y_m"] + 4)
        capacity = max(kg for radius, kg in CHART if radius >= distance)
        weight, rigging = measured[name]
        assert [float(number) for number in numbers] == [
            math.ceil(distance * 1000) / 1000, capacity, weight, rigging,
            capacity - weight - rigging]
        if rigging * 100 > pane["rigging_kg"] * 105:
            warnings.append(f"Check {name}: its rigging measured {rigging}.0 kg, "
                            f"but is listed at {pane['rigging_kg']}.0 kg.")
    assert not unset and lines[count:] == warnings


one_session_survives_every_mishap()
a_receiver_may_make_its_folder_again_after_a_dropped_link()
a_load_with_anything_after_it_is_never_used()
the_range_is_the_jobs_own()
loads_go_to_the_nearest_gram_and_figures_round_up()
the_library_leaves_no_file_open()
an_order_that_is_lost_exits_with_3()
replies_that_cannot_be_read_end_the_run()
a_large_facade_keeps_every_rule(2000)
