#!/usr/bin/env python3
"""Visits the built site once, and then carries on the drill with no signal.

A page test has no service worker, so this drives Chromium itself.
"""
import sys
import tempfile
import unittest

sys.dont_write_bytecode = True
from support.chromium import Chromium
from support.host import Host

SCORES = "[...document.querySelectorAll('.score b')].map(score => score.textContent)"
STRUCK_ROWS = """[...document.querySelectorAll('.system h2')]
    .filter(name => getComputedStyle(name).textDecorationLine == 'line-through')
    .map(name => name.textContent)"""
FIXES = "[...document.querySelectorAll('.fix h3')].map(fix => fix.textContent)"
LINE = "document.querySelector('.readiness')?.textContent"
READY = "Ready to use with no signal."
HER_SYSTEMS = ["POWER", "Database"] + [f"Système téléphone {n:02}" for n in range(3, 21)]
HER_OFFICE = "\n".join(
    f"{name}: {', '.join(HER_SYSTEMS[:place]).lower()}" for place, name in enumerate(HER_SYSTEMS)
)


class AmongTheRacks(unittest.TestCase):
    def test_with_no_network(self):
        self.run_drill()

    def test_with_a_signal_too_weak_to_answer(self):
        self.run_drill(lose_signal=Host.stall)

    def test_in_a_folder_by_a_link_with_a_query(self):
        self.run_drill(folder="/tools/drill/", address="?from=wiki")

    def test_by_a_link_that_names_the_file(self):
        self.run_drill(folder="/tools/drill/", address="index.html")

    def run_drill(self, folder="/", address="", lose_signal=Host.stop):
        host = Host(folder)
        self.addCleanup(host.stop)
        phone = self.enterContext(tempfile.TemporaryDirectory(ignore_cleanup_errors=True))

        with Chromium(phone) as page:
            page.visit(host.url + address)
            page.click("[aria-label='Power restored']")
            page.expect(SCORES, ["1", "1"])
            page.expect(LINE, READY)

        lose_signal(host)

        # She hasn't opened the picker or the fixes yet, so they have to have been saved unasked.
        with Chromium(phone) as page:
            page.visit(host.url + address)
            page.expect(SCORES, ["1", "1"])
            page.expect(LINE, READY)
            page.click("[aria-label='Database restored']")
            page.click("[aria-label='Borrowed for Database']")
            page.let_time_pass(500)
            page.click("[aria-label='Key']")
            page.let_time_pass(500)
            page.expect(STRUCK_ROWS, ["Database", "Payroll", "Web shop"])
            page.click("[role=tab]:has(.fix-count)")
            page.expect(FIXES, ["Database: key borrowed once"])
            page.expect("fetch('icon.svg').then(reply => reply.status)", 200)

            page.visit(host.url + address)
            page.expect(SCORES, ["2", "1"])
            page.expect(STRUCK_ROWS, ["Database", "Payroll", "Web shop"])

            # Nor has she opened the editor. Her office is the largest that it takes.
            page.click("[role=tab]:last-of-type")
            page.click(".leaf-buttons [aria-haspopup]")
            page.fill("textarea", HER_OFFICE)
            page.click(".save")
            page.expect(STRUCK_ROWS, HER_SYSTEMS[1:])

            # Nor has she corrected a tap. The borrowing goes to the last system but one.
            page.click(".borrowed > .line")
            page.let_time_pass(500)
            page.click(".corrector .push:nth-last-child(2)")
            page.expect(STRUCK_ROWS, HER_SYSTEMS[-2:])

        with Chromium(phone) as page:
            page.visit(host.url + address)
            page.expect(SCORES, ["2", "2"])
            page.expect(STRUCK_ROWS, HER_SYSTEMS[-2:])


if __name__ == "__main__":
    unittest.main()
