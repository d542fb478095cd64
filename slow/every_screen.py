#!/usr/bin/env python3
"""Takes the steps of test/new_drill.py and test/large_text.py on many more screens.

It takes a few minutes: stet build && SITE=site/tmp/site slow/every_screen.py
"""
import pathlib
import sys
import unittest

sys.dont_write_bytecode = True
sys.path.insert(0, str(pathlib.Path(__file__).parent.parent / "test"))
from large_text import crowd_the_page, drawn_screens, score_correct_and_undo, walk_on_each_screen
from new_drill import tap_twice_on_each_spot
from support.phone import SCREENS, Screen, with_either_thumb

DESKTOPS = [Screen(*window, 32) for window in [(960, 576), (1280, 720), (1920, 900)]]


class EveryScreen(unittest.TestCase):
    def test_double_taps_on_new_drill(self):
        with_either_thumb(SCREENS, lambda phone: tap_twice_on_each_spot(phone, [0.2, 0.6, 2]))

    def test_scoring_correcting_and_undoing(self):
        with_either_thumb(SCREENS, score_correct_and_undo)

    def test_drawn_screens(self):
        walk_on_each_screen(score_correct_and_undo, DESKTOPS + list(drawn_screens(60)))

    def test_a_crowded_page(self):
        walk_on_each_screen(crowd_the_page, SCREENS + list(drawn_screens(20)))


if __name__ == "__main__":
    unittest.main()
