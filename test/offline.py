#!/usr/bin/env python3
"""Visits the built site once, and then carries on the drill with no signal.

A page test has no service worker, so this drives Chromium itself.
"""
import http.server
import os
import sys
import tempfile
import threading
import unittest

sys.dont_write_bytecode = True
from support.chromium import Chromium

SCORES = "[...document.querySelectorAll('.score b')].map(score => score.textContent)"
STRUCK_ROWS = """[...document.querySelectorAll('.system h2')]
    .filter(name => getComputedStyle(name).textDecorationLine == 'line-through')
    .map(name => name.textContent)"""
FIXES = "[...document.querySelectorAll('.fix h3')].map(fix => fix.textContent)"
LINE = "document.querySelector('.readiness')?.textContent"
READY = "Ready to use with no signal."


class Host(http.server.ThreadingHTTPServer):
    """Serves the site in `folder`, until it's stopped or stalled."""

    def __init__(self, folder):
        super().__init__(("127.0.0.1", 0), Request)
        self.folder = folder
        self.url = f"http://127.0.0.1:{self.server_port}{folder}"
        self.is_stalled = False
        self.stopped = threading.Event()
        threading.Thread(target=self.serve_forever, daemon=True).start()

    def stop(self):
        self.stopped.set()
        self.shutdown()
        self.server_close()

    def stall(self):
        self.is_stalled = True


class Request(http.server.SimpleHTTPRequestHandler):
    def __init__(self, *arguments):
        super().__init__(*arguments, directory=os.environ["SITE"])

    def do_GET(self):
        if self.server.is_stalled:
            self.server.stopped.wait()
        elif self.path.startswith(self.server.folder):
            self.path = "/" + self.path.removeprefix(self.server.folder)
            super().do_GET()
        else:
            self.send_error(404)

    def end_headers(self):
        # Otherwise the browser's ordinary cache could pass these tests by itself.
        self.send_header("Cache-Control", "no-store")
        super().end_headers()

    def log_message(self, *_):
        pass


class AmongTheRacks(unittest.TestCase):
    def test_with_no_network(self):
        self.run_drill()

    def test_with_a_signal_too_weak_to_answer(self):
        self.run_drill(lose_signal=Host.stall)

    def test_in_a_folder_by_a_link_with_a_query(self):
        self.run_drill(folder="/tools/drill/", address="?from=wiki")

    def test_by_a_link_that_names_the_file(self):
        self.run_drill(folder="/tools/drill/", address="index.html")

    def run_drill(self, folder="/", address="", lose_signal=Host.stop):
        host = Host(folder)
        self.addCleanup(host.stop)
        phone = self.enterContext(tempfile.TemporaryDirectory(ignore_cleanup_errors=True))

        with Chromium(phone) as page:
            page.visit(host.url + address)
            page.click("[aria-label='Power restored']")
            page.expect(SCORES, ["1", "1"])
            page.expect(LINE, READY)

        lose_signal(host)

        # She hasn't opened the picker or the fixes yet, so they have to have been saved unasked.
        with Chromium(phone) as page:
            page.visit(host.url + address)
            page.expect(SCORES, ["1", "1"])
            page.expect(LINE, READY)
            page.click("[aria-label='Database restored']")
            page.click("[aria-label='Borrowed for Database']")
            page.let_time_pass(500)
            page.click("[aria-label='Key']")
            page.let_time_pass(500)
            page.expect(STRUCK_ROWS, ["Database", "Payroll", "Web shop"])
            page.click("[role=tab]:has(.fix-count)")
            page.expect(FIXES, ["Database: key borrowed once"])
            page.expect("fetch('icon.svg').then(reply => reply.status)", 200)

            page.visit(host.url + address)
            page.expect(SCORES, ["2", "1"])
            page.expect(STRUCK_ROWS, ["Database", "Payroll", "Web shop"])


if __name__ == "__main__":
    unittest.main()
