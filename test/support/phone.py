"""The built site on a phone of any size and font, which a page test can't set."""
import concurrent.futures
import contextlib
import itertools
import json
import pathlib
import tempfile
import time
import typing

from .chromium import Chromium
from .host import Host

PROBES = (pathlib.Path(__file__).parent / "probes.js").read_text()


class Screen(typing.NamedTuple):
    width: int
    height: int
    font: int


# These are the sizes that README.md promises.
WINDOWS = [(320, 568), (375, 553), (390, 760), (640, 360), (667, 375), (740, 340)]
SCREENS = [Screen(*window, font) for window in WINDOWS for font in (16, 20, 24)]
SCREENS.append(Screen(534, 265, 16))


class Phone(Chromium):
    def set_screen(self, screen):
        self.call("Page.setFontSizes", fontSizes={"standard": screen.font})
        self.call(
            "Emulation.setDeviceMetricsOverride",
            width=screen.width, height=screen.height, deviceScaleFactor=1, mobile=True,
        )
        self.expect(f"matchMedia('(width: calc({screen.width}rem / {screen.font}))').matches", True)

    def probe(self, name, *arguments):
        """Calls a function of probes.js, once the page has stopped moving."""
        found = self.evaluate(f"""probes.settle()
            .then(() => probes.{name}(...{json.dumps(arguments)}))
            .then(answer => ({{answer}}), error => ({{error: error.message}}))""")
        assert "error" not in found, found["error"]
        return found.get("answer")

    def touch(self, x, y):
        self.call("Input.dispatchTouchEvent", type="touchStart", touchPoints=[{"x": x, "y": y}])
        self.call("Input.dispatchTouchEvent", type="touchEnd", touchPoints=[])

    def tap(self, *labels):
        """Scrolls to each control and presses its middle, whatever lies over that."""
        for label in labels:
            box = self.probe("reach", label)
            middle = {"x": box["x"] + box["width"] / 2, "y": box["y"] + box["height"] / 2}
            # Touches that came this quickly would be taken for one gesture.
            for kind in ["mousePressed", "mouseReleased"]:
                self.call("Input.dispatchMouseEvent", type=kind, button="left", clickCount=1, **middle)
            self.probe("settle")

    def double_tap(self, label, across, down, gaps):
        """Touches one spot of a control, and then again at each of these times after that."""
        box = self.probe("reach", label)
        spot = (box["x"] + box["width"] * across, box["y"] + box["height"] * down)
        start = time.monotonic()
        for gap in [0, *gaps]:
            time.sleep(max(0, start + gap - time.monotonic()))
            self.touch(*spot)

    def press_back(self):
        self.evaluate("document.querySelector('dialog[open]').requestClose()")

    def expect_scores(self, running, real):
        found = self.probe("texts", ".score b")
        assert found == [str(running), str(real)], f"the scores are {found}"


@contextlib.contextmanager
def open_phone(screen, is_left_handed):
    host = Host("/")
    try:
        with tempfile.TemporaryDirectory(ignore_cleanup_errors=True) as profile:
            with Phone(profile) as phone:
                phone.before_each_page(PROBES)
                phone.call("Emulation.setTouchEmulationEnabled", enabled=True)
                phone.visit(host.url)
                phone.expect("document.querySelector('.system') != null", True)
                phone.set_screen(screen)
                if is_left_handed:
                    phone.tap("Buttons under my left thumb")
                    phone.expect("document.querySelector('main.mirrored') != null", True)
                yield phone
    finally:
        host.stop()


def with_either_thumb(screens, steps):
    """Runs `steps` on a new phone for each screen and thumb, and fails with all that went wrong."""

    def faults_of(screen, thumb):
        try:
            with open_phone(screen, thumb == "left") as phone:
                steps(phone)
            return []
        except AssertionError as fault:
            return [f"{screen}, {thumb} thumb: {fault}"]

    # Most of a run is spent waiting, so several go at once.
    with concurrent.futures.ThreadPoolExecutor(4) as pool:
        runs = pool.map(faults_of, *zip(*itertools.product(screens, ["right", "left"])))
        faults = [fault for run in runs for fault in run]
    assert not faults, "\n".join(["", *faults])
