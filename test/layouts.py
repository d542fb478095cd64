#!/usr/bin/env python3
"""The layout changes at just the sizes that README.md gives."""
import sys
import unittest

sys.dont_write_bytecode = True
from support.phone import Screen, open_phone


class Layouts(unittest.TestCase):
    def setUp(self):
        self.phone = self.enterContext(open_phone(Screen(390, 760, 16), is_left_handed=False))

    def test_the_buttons_are_beside_the_scores_only_in_a_sideways_window(self):
        for window, is_beside in [((519, 400), False), ((520, 520), False), ((520, 400), True)]:
            self.phone.set_screen(Screen(*window, 16))
            scores, buttons = self.phone.probe("boxes", ".readout, .controls")
            self.assertEqual(buttons["left"] >= scores["right"], is_beside, window)
            self.assertEqual(buttons["top"] >= scores["bottom"], not is_beside, window)

    def test_the_scores_are_larger_only_on_a_desktop(self):
        for window, font in [((959, 576), 40), ((960, 575), 40), ((960, 576), 64), ((960, 1200), 64)]:
            self.phone.set_screen(Screen(*window, 16))
            self.assertEqual(self.phone.probe("lettering")['"0" in b'], font, window)

    def test_the_picker_drops_its_examples_in_a_low_window_or_with_a_large_font(self):
        self.phone.tap("Borrowed for Vault")
        four = ["e.g. unseal key", "e.g. root passphrase", "e.g. unsealing runbook", "e.g. vault installer"]
        for height, font, examples in [(609, 16, four), (608, 16, []), (760, 19, four), (760, 20, [])]:
            self.phone.set_screen(Screen(390, height, font))
            self.assertEqual(self.phone.probe("texts", ".picker small"), examples, (height, font))


if __name__ == "__main__":
    unittest.main()
