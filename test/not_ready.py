#!/usr/bin/env python3
"""Spoils the built site's offline copy in each way, and sees that the page owns up."""
import sys
import tempfile
import unittest

sys.dont_write_bytecode = True
from offline import LINE, READY, SCORES
from support.chromium import Chromium
from support.host import Host

NOT_READY = "Not yet ready to use with no signal."

# This notes every wording of the line, however briefly it shows.
LISTEN = f"""window.said = new Set();
    new MutationObserver(() => {LINE} && said.add({LINE}))
        .observe(document, {{subtree: true, childList: true, characterData: true}})"""


def in_cache(change):
    return f"caches.keys().then(([name]) => caches.open(name)).then(cache => {change})"


class NotReady(unittest.TestCase):
    def setUp(self):
        phone = self.enterContext(tempfile.TemporaryDirectory(ignore_cleanup_errors=True))
        self.page = self.enterContext(Chromium(phone))
        self.page.before_each_page(LISTEN)

    def test_if_the_copy_cannot_be_made(self):
        for name in ["sw.js", "icon.svg"]:
            with self.subTest(name):
                host = self.new_host()
                host.withheld = {name}
                self.page.visit(host.url)
                self.expect_never_ready()

    def test_in_a_browser_with_no_service_workers(self):
        self.page.before_each_page("delete Navigator.prototype.serviceWorker")
        self.page.visit(self.new_host().url)
        self.expect_never_ready()

    def test_at_an_address_that_only_the_host_answers(self):
        host = self.new_host()
        host.aliases = {"scorecard": "index.html"}
        self.page.visit(host.url)
        self.page.expect(LINE, READY)
        self.page.visit(host.url + "scorecard")
        self.expect_never_ready()

    def test_once_any_part_of_the_copy_is_lost(self):
        for loss in [
            in_cache("cache.delete(document.querySelector('script[src]').src)"),
            in_cache("cache.delete(location.href, {ignoreSearch: true})"),
            in_cache("cache.put('?lang=', new Response('An older release'))"),
            "caches.keys().then(([name]) => caches.delete(name))",
            "navigator.serviceWorker.getRegistration().then(found => found.unregister())",
        ]:
            with self.subTest(loss):
                self.page.visit(self.new_host().url)
                self.page.expect(LINE, READY)
                self.page.evaluate(loss)
                self.page.expect(LINE, NOT_READY)

    def new_host(self):
        """Each has its own port, so to the browser it's a site that was never visited."""
        host = Host("/drill/")
        self.addCleanup(host.stop)
        return host

    def expect_never_ready(self):
        self.page.click("[aria-label='Power restored']")
        self.page.expect(SCORES, ["1", "1"])
        self.page.let_time_pass(4500)
        self.assertEqual(self.page.evaluate("[...said]"), [NOT_READY])
        self.assertNotIn("went wrong", self.page.evaluate("document.body.innerText"))


if __name__ == "__main__":
    unittest.main()
