#!/usr/bin/env python3
"""She can score, undo and correct on a small phone, and with the browser's font made larger."""
import sys
import unittest

sys.dont_write_bytecode = True
from support.phone import Screen, with_either_thumb

# A sheet ignores taps for 300 milliseconds as it opens, and as it closes.
PAUSE = 350


def expect_a_sound_layout(phone):
    faults = phone.probe("layoutFaults")
    assert not faults, ", ".join(faults[:4])


def score_correct_and_undo(phone, look=expect_a_sound_layout):
    """It calls `look` at each thing that the page shows on the way."""

    def tap(*labels):
        for label in labels:
            phone.tap(label)
            phone.let_time_pass(PAUSE)
        look(phone)

    tap("Power restored")
    tap("Borrowed for Web shop")
    tap("Key", "Fixes")
    tap("Log", "Power restored")
    assert len(phone.probe("texts", ".corrector .choices button")) == 12
    tap("Vault")
    phone.expect_scores(1, 1)
    assert phone.probe("texts", ".event") == ["Web shop key borrowed", "Vault restored"]
    tap("Undo", "Fixes")
    assert phone.probe("texts", ".fix") == []
    tap("Log", "Edit systems")
    tap("Save", "New drill")
    phone.tap("Keep this drill")
    phone.expect_scores(1, 1)


class LargeText(unittest.TestCase):
    def test_on_the_screens_where_the_page_broke(self):
        screens = [Screen(667, 375, 20), Screen(375, 553, 24), Screen(534, 265, 16)]
        with_either_thumb(screens, score_correct_and_undo)

    def test_with_the_usual_font(self):
        with_either_thumb([Screen(320, 568, 16), Screen(640, 360, 16)], score_correct_and_undo)


if __name__ == "__main__":
    unittest.main()
