#!/usr/bin/env python3
"""She can score, undo and correct on a small phone, and with the browser's font made larger."""
import sys
import unittest

sys.dont_write_bytecode = True
from support.phone import SCREENS, Screen, open_phone, with_either_thumb
from support.walks import score_correct_and_undo, walk_on_each_screen


class LargeText(unittest.TestCase):
    def test_on_the_screens_where_the_page_broke(self):
        screens = [Screen(667, 375, 20), Screen(375, 553, 24), Screen(534, 265, 16)]
        with_either_thumb(screens, score_correct_and_undo)

    def test_each_part_of_the_page_on_every_screen(self):
        walk_on_each_screen(score_correct_and_undo, SCREENS)

    def test_text_grows_while_there_is_room(self):
        least = {screen: min(screen.font, 17.5) for screen in SCREENS}
        least |= {Screen(390, 760, 20): 20, Screen(1280, 720, 24): 24}
        with open_phone(SCREENS[0], is_left_handed=False) as phone:
            for screen, font in least.items():
                phone.set_screen(screen)
                size = phone.probe("lettering")['"Power" in h2']
                self.assertGreaterEqual(size + 0.01, 1.15 * font, screen)


if __name__ == "__main__":
    unittest.main()
