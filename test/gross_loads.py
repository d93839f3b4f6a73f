#!/usr/bin/env python3
"""Checks what becomes of a lift against the gross loads that the receiver showed for it."""
import itertools
import random
from decimal import Decimal

from harness import Site

OUT_OF_RANGE = "the load is outside the cell's range"
ABOVE_RANGE = "glazing: the load with pane P3 is over the cell's range of 2000.0 kg. Set it down."

HIGH_LOADS = ["2000.001", "+2000.1", "1000000000000", "9" * 62]
BAD_LOADS = ["-2000.001", "-" + "9" * 61, "lost", "21.0.0", "2100 kg", "2100\n470", "21e2", "inf",
             "9" * 63]


def example_pane():
    """P3 of example/job.json. The capacity at its reach is 550 kg."""
    return Site([{"name": "W3", "x_m": 12, "y_m": 2}],
                [{"name": "P3", "opening": "W3", "weight_kg": 410, "rigging_kg": 60}],
                chart=[(6, 1500), (10, 900), (14, 550)])


def heavy_rigging_counts_against_the_chart():
    run = example_pane().start()
    run.weigh("P3", 150, 560)
    assert run.refusal() == ("glazing: pane P3's measured weight plus rigging is 560.0 kg, "
                             "but the capacity at 10.817 m is 550.0 kg")


def heavy_rigging_is_shown_and_pointed_out():
    run = example_pane().start()
    run.weigh("P3", 100.01, 510.01)
    assert run.lines() == [
        "   1  P3    W3        10.817        550.0        410.0       100.1       39.9",
        "Check P3: its rigging measured 100.1 kg, but is listed at 60.0 kg.",
    ]


def a_pane_that_was_never_raised_starts_again():
    run = example_pane().start()
    for tare, gross, measured in [
        (60, 60.2, "0.2"),
        (600, 600.1, "0.1"),  # The pane was tared too. This load is also over the capacity.
        (140, 344.9, "204.9"),
    ]:
        run.weigh("P3", tare, gross)
        run.expect_setback(f"P3 wasn't weighed: the cell read {measured} kg, which is under half "
                           "of the listed 410.0 kg. Set it down and start again.")

    run.weigh("P3", 55, 260)
    assert run.lines() == [
        "   1  P3    W3        10.817        550.0        205.0        60.0      285.0",
        "Check P3: it measured 205.0 kg, but is listed at 410.0 kg.",
    ]


def a_weight_that_rounds_up_to_half_is_accepted():
    run = example_pane().start()
    run.weigh("P3", 60, 264.901)
    assert run.rows()[0][5] == "205.0"


def a_load_above_the_range_ends_the_run():
    for load in [2100, 2000.001]:
        run = example_pane().start()
        run.weigh("P3", 60, -2100)
        run.expect_setback(OUT_OF_RANGE)
        run.weigh("P3", 60, load)
        assert run.refusal() == ABOVE_RANGE


def any_load_above_the_range_does_so_whatever_the_tare_was():
    for tare, load in itertools.product([-2000, 0, 60, 1999.9, 2000], HIGH_LOADS):
        run = example_pane().start()
        run.weigh("P3", tare, load)
        assert run.refusal() == ABOVE_RANGE, (tare, load)


def a_tare_above_the_range_is_taken_again():
    run = example_pane().start()
    run.reply("tare", 2100)
    run.expect_setback(OUT_OF_RANGE)
    run.expect_prompt("tare")
    run.stop()


def nothing_else_at_the_cell_ends_the_run():
    run = example_pane().start()
    for load in HIGH_LOADS + BAD_LOADS:
        run.reply("tare", load)
        run.expect_setback("start again")

    for load in BAD_LOADS:
        run.weigh("P3", 60, load)
        run.expect_setback("start again")

    # The range itself is still a reading, here of a pane that's too light.
    run.weigh("P3", 2000, 2000)
    run.expect_setback("the cell read 0.0 kg")

    run.weigh("P3", 60, 470)
    assert run.rows() == [["1", "P3", "W3", "10.817", "550.0", "410.0", "60.0", "80.0"]]


def no_margin_is_more_than_the_gross_load_leaves(count):
    rng = random.Random(1)

    def grams(low, high):
        return Decimal(rng.randint(low, high)) / 1000

    for _ in range(count):
        tare = rng.choice([grams(-100_000, 300_000), grams(59_800, 60_200), grams(-200, 200)])
        gross = rng.choice([tare + grams(205_000, 520_000), grams(549_700, 550_100)])
        run = example_pane().start()
        run.weigh("P3", tare, gross)
        output, errors = run.process.communicate(timeout=60)

        # Rigging that weighs light still counts as listed. Two figures are each rounded up.
        least_left = 550 - max(gross, gross - tare + 60) - Decimal("0.2")
        if run.process.returncode == 0:
            margin = Decimal(output.splitlines()[1].split()[-1])
            assert max(least_left, 0) <= margin <= 550 - gross, (tare, gross, margin)
        else:
            assert (run.process.returncode, output) == (1, ""), (tare, gross, errors)
            assert least_left < 0, (tare, gross, errors)


heavy_rigging_counts_against_the_chart()
heavy_rigging_is_shown_and_pointed_out()
a_pane_that_was_never_raised_starts_again()
a_weight_that_rounds_up_to_half_is_accepted()
a_load_above_the_range_ends_the_run()
any_load_above_the_range_does_so_whatever_the_tare_was()
a_tare_above_the_range_is_taken_again()
nothing_else_at_the_cell_ends_the_run()
no_margin_is_more_than_the_gross_load_leaves(400)
