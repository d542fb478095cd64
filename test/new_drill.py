#!/usr/bin/env python3
"""No double tap on New drill erases a drill, however slow it is."""
import sys
import unittest

sys.dont_write_bytecode = True
from support.phone import Screen, with_either_thumb


def tap_twice_on_each_spot(phone, gaps):
    phone.tap("Power restored", "Network restored", "Log")
    for across, down in [(0.5, 0.5), (0.04, 0.1), (0.96, 0.1), (0.04, 0.9), (0.96, 0.9)]:
        phone.double_tap("New drill", across, down, gaps)
        phone.expect_scores(2, 2)
        if phone.probe("texts", "dialog"):
            phone.tap("Keep this drill")
    phone.tap("New drill", "Clear it all")
    phone.expect_scores(0, 0)


class NewDrill(unittest.TestCase):
    def test_a_slow_double_tap_with_large_text(self):
        screens = [Screen(375, 553, 24), Screen(667, 375, 24)]
        with_either_thumb(screens, lambda phone: tap_twice_on_each_spot(phone, [0.6]))


if __name__ == "__main__":
    unittest.main()
