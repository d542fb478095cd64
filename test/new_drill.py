#!/usr/bin/env python3
"""No double tap on New drill erases a drill, however slow it is."""
import random
import sys
import unittest

sys.dont_write_bytecode = True
from support.phone import SCREENS, Screen, with_either_thumb
from support.walks import tap_twice_on_each_spot


def screens_of_any_size(count):
    """Anything from a split screen to a desktop, with the small ones the likeliest."""
    dice = random.Random(1)
    return [
        Screen(int(240 * 7 ** dice.random()), int(180 * 6 ** dice.random()), dice.randint(9, 40))
        for _ in range(count)
    ]


def try_each_screen(phone, has_warning):
    # The warning about storage lifts New drill.
    if has_warning:
        phone.probe("fillStorage")
    phone.tap("Power restored", "Log", "New drill")
    assert len(phone.probe("texts", ".controls > [role=alert]")) == has_warning
    covered = []
    for screen in SCREENS + screens_of_any_size(150):
        phone.set_screen(screen)
        if phone.probe("overlaps", "Clear it all", "New drill"):
            covered.append(screen)
    assert not covered, f"Clear it all is over New drill at {len(covered)}, such as {covered[0]}"


class NewDrill(unittest.TestCase):
    def test_a_slow_double_tap_with_large_text(self):
        screens = [Screen(375, 553, 24), Screen(667, 375, 24)]
        with_either_thumb(screens, lambda phone: tap_twice_on_each_spot(phone, [0.6]))

    def test_clear_it_all_is_never_over_new_drill(self):
        with_either_thumb(SCREENS[:1], lambda phone: try_each_screen(phone, has_warning=False))

    def test_nor_when_a_warning_has_lifted_it(self):
        with_either_thumb(SCREENS[:1], lambda phone: try_each_screen(phone, has_warning=True))


if __name__ == "__main__":
    unittest.main()
