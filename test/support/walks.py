"""What she does on a phone, for the scripts in test/ and slow/ to share.

A walk takes a phone and `look`, which it calls at each part of the page that it comes to.
"""
from .phone import SCREENS, with_either_thumb

# A sheet ignores taps for 300 milliseconds as it opens, and as it closes.
PAUSE = 350


def expect_a_sound_layout(phone):
    faults = phone.probe("layoutFaults")
    assert not faults, ", ".join(faults[:4])


def tapping(phone, look):
    """Gives a function that taps some controls, and calls `look` at what they lead to."""

    def tap(*labels):
        for label in labels:
            phone.tap(label)
            phone.let_time_pass(PAUSE)
        look(phone)

    return tap


def score_correct_and_undo(phone, look=expect_a_sound_layout):
    tap = tapping(phone, look)
    tap("Power restored")
    tap("Borrowed for Web shop")
    tap("Key", "Fixes")
    tap("Log", "Power restored")
    assert len(phone.probe("texts", ".corrector .choices button")) == 12
    tap("Vault")
    phone.expect_scores(1, 1)
    assert phone.probe("texts", ".event") == ["Web shop key borrowed", "Vault restored"]
    tap("Undo", "Fixes")
    assert phone.probe("texts", ".fix") == []
    tap("Log", "Edit systems")
    tap("Save", "New drill")
    phone.tap("Keep this drill")
    phone.expect_scores(1, 1)


def look_on_each_screen(phone, screens):
    """Tries what's showing on each screen, where it must be as large as with the usual font."""
    # In this order, each window comes first with the usual font.
    for screen in sorted({*screens, *[screen._replace(font=16) for screen in screens]}):
        phone.set_screen(screen)
        faults = phone.probe("layoutFaults")
        sizes = phone.probe("lettering")
        if screen.font == 16:
            usual = sizes
        faults += [f"{text} shrank" for text in sizes if sizes[text] < usual.get(text, 0) - 0.01]
        assert not faults, f"on {screen}, {', '.join(faults[:4])}"
    phone.set_screen(SCREENS[0])


def walk_on_each_screen(walk, screens):
    def steps(phone):
        walk(phone, lambda _: look_on_each_screen(phone, screens))

    with_either_thumb(SCREENS[:1], steps)


def tap_twice_on_each_spot(phone, gaps):
    phone.tap("Power restored", "Network restored", "Log")
    for across, down in [(0.5, 0.5), (0.04, 0.1), (0.96, 0.1), (0.04, 0.9), (0.96, 0.9)]:
        phone.double_tap("New drill", across, down, gaps)
        phone.expect_scores(2, 2)
        if phone.probe("texts", "dialog"):
            phone.tap("Keep this drill")
    phone.tap("New drill", "Clear it all")
    phone.expect_scores(0, 0)
