#!/usr/bin/env python3
"""Takes the walks of test/support/walks.py on many more screens, and one on a crowded page.

It takes a few minutes: stet build && SITE=site/tmp/site slow/every_screen.py
"""
import pathlib
import random
import sys
import unittest

sys.dont_write_bytecode = True
sys.path.insert(0, str(pathlib.Path(__file__).parent.parent / "test"))
from support.phone import SCREENS, Screen, with_either_thumb
from support.walks import score_correct_and_undo, tap_twice_on_each_spot, tapping, walk_on_each_screen

DESKTOPS = [Screen(*window, 32) for window in [(960, 576), (1280, 720), (1920, 900)]]
LONGEST_NAMES = [f"WMWMWMWMWMWMWMWMWM{n:02}" for n in range(1, 21)]


def screens_that_should_work(count):
    """Windows that README.md says will work, upright and sideways, the small ones the likeliest."""
    dice = random.Random(1)
    for _ in range(count // 2):
        more = [int(400 * dice.random() ** 3) for _ in range(4)]
        yield Screen(320 + more[0], max(553, 320 + more[0]) + more[1], dice.randint(17, 40))
        yield Screen(max(534, 266 + more[2]) + more[3], 265 + more[2], dice.randint(17, 40))


def crowd_the_page(phone, look):
    """It has the longest names, scores of two digits, a warning, a refused draft and no clipboard."""
    tap = tapping(phone, look)
    phone.probe("fillStorage")
    phone.probe("lockClipboard")
    phone.tap("Log", "Edit systems")
    phone.fill("textarea", "SAN: " + "no such thing " * 50)
    phone.press_back()
    tap("Edit systems", "Save")
    assert len(phone.probe("texts", ".unsaved, .refusal")) == 2
    first, *others = LONGEST_NAMES
    phone.fill("textarea", "\n".join([first] + [f"{name}: {first}" for name in others]))
    phone.tap("Save", "Systems", *[f"{name} restored" for name in LONGEST_NAMES[:11]])
    tap(f"Borrowed for {others[-1]}")
    tap("Document")
    tap("Fixes", "Copy the list")
    tap("Done", "Log", f"{first} restored")
    tap(others[-1])


class EveryScreen(unittest.TestCase):
    def test_double_taps_on_new_drill(self):
        with_either_thumb(SCREENS, lambda phone: tap_twice_on_each_spot(phone, [0.2, 0.6, 2]))

    def test_scoring_correcting_and_undoing(self):
        with_either_thumb(SCREENS, score_correct_and_undo)

    def test_other_screens_that_should_work(self):
        walk_on_each_screen(score_correct_and_undo, DESKTOPS + list(screens_that_should_work(60)))

    def test_a_crowded_page(self):
        walk_on_each_screen(crowd_the_page, SCREENS + list(screens_that_should_work(20)))


if __name__ == "__main__":
    unittest.main()
