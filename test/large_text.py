#!/usr/bin/env python3
"""She can score, undo and correct on a small phone, and with the browser's font made larger."""
import random
import sys
import unittest

sys.dont_write_bytecode = True
from support.phone import SCREENS, Screen, open_phone, with_either_thumb

# A sheet ignores taps for 300 milliseconds as it opens, and as it closes.
PAUSE = 350
LONGEST_NAMES = [f"WMWMWMWMWMWMWMWMWM{n:02}" for n in range(1, 21)]


def expect_a_sound_layout(phone):
    faults = phone.probe("layoutFaults")
    assert not faults, ", ".join(faults[:4])


def tapping(phone, look):
    """Gives a function that taps some controls, and calls `look` at what they lead to."""

    def tap(*labels):
        for label in labels:
            phone.tap(label)
            phone.let_time_pass(PAUSE)
        look(phone)

    return tap


def score_correct_and_undo(phone, look=expect_a_sound_layout):
    tap = tapping(phone, look)
    tap("Power restored")
    tap("Borrowed for Web shop")
    tap("Key", "Fixes")
    tap("Log", "Power restored")
    assert len(phone.probe("texts", ".corrector .choices button")) == 12
    tap("Vault")
    phone.expect_scores(1, 1)
    assert phone.probe("texts", ".event") == ["Web shop key borrowed", "Vault restored"]
    tap("Undo", "Fixes")
    assert phone.probe("texts", ".fix") == []
    tap("Log", "Edit systems")
    tap("Save", "New drill")
    phone.tap("Keep this drill")
    phone.expect_scores(1, 1)


def crowd_the_page(phone, look):
    """It has the longest names, scores of two digits, a warning, a refused draft and no clipboard."""
    tap = tapping(phone, look)
    phone.probe("fillStorage")
    phone.probe("lockClipboard")
    phone.tap("Log", "Edit systems")
    phone.fill("textarea", "SAN: " + "no such thing " * 50)
    phone.press_back()
    tap("Edit systems", "Save")
    assert len(phone.probe("texts", ".unsaved, .refusal")) == 2
    first, *others = LONGEST_NAMES
    phone.fill("textarea", "\n".join([first] + [f"{name}: {first}" for name in others]))
    phone.tap("Save", "Systems", *[f"{name} restored" for name in LONGEST_NAMES[:11]])
    tap(f"Borrowed for {others[-1]}")
    tap("Document")
    tap("Fixes", "Copy the list")
    tap("Done", "Log", f"{first} restored")
    tap(others[-1])


def drawn_screens(count):
    """Windows that README.md says will work, upright and sideways, the small ones the likeliest."""
    dice = random.Random(1)
    for _ in range(count // 2):
        more = [int(400 * dice.random() ** 3) for _ in range(4)]
        yield Screen(320 + more[0], max(553, 320 + more[0]) + more[1], dice.randint(17, 40))
        yield Screen(max(534, 266 + more[2]) + more[3], 265 + more[2], dice.randint(17, 40))


def look_on_each_screen(phone, screens):
    """Tries what's showing on each screen, where it must be as large as with the usual font."""
    # In this order, each window comes first with the usual font.
    for screen in sorted({*screens, *[screen._replace(font=16) for screen in screens]}):
        phone.set_screen(screen)
        faults = phone.probe("layoutFaults")
        sizes = phone.probe("lettering")
        if screen.font == 16:
            usual = sizes
        faults += [f"{text} shrank" for text in sizes if sizes[text] < usual.get(text, 0) - 0.01]
        assert not faults, f"on {screen}, {', '.join(faults[:4])}"
    phone.set_screen(SCREENS[0])


def walk_on_each_screen(walk, screens):
    def steps(phone):
        walk(phone, lambda _: look_on_each_screen(phone, screens))

    with_either_thumb(SCREENS[:1], steps)


class LargeText(unittest.TestCase):
    def test_on_the_screens_where_the_page_broke(self):
        screens = [Screen(667, 375, 20), Screen(375, 553, 24), Screen(534, 265, 16)]
        with_either_thumb(screens, score_correct_and_undo)

    def test_each_part_of_the_page_on_every_screen(self):
        walk_on_each_screen(score_correct_and_undo, SCREENS)

    def test_text_grows_while_there_is_room(self):
        least = {screen: min(screen.font, 17.5) for screen in SCREENS}
        least |= {Screen(390, 760, 20): 20, Screen(1280, 720, 24): 24}
        with open_phone(SCREENS[0], is_left_handed=False) as phone:
            for screen, font in least.items():
                phone.set_screen(screen)
                size = phone.probe("lettering")['"Power" in h2']
                self.assertGreaterEqual(size + 0.01, 1.15 * font, screen)


if __name__ == "__main__":
    unittest.main()
