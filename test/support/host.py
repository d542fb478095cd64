"""A web host for the built site, which a test can take away."""
import http.server
import os
import threading


class Host(http.server.ThreadingHTTPServer):
    """Serves the site in `folder`, but for any `withheld` files, until it's stopped or stalled."""

    def __init__(self, folder):
        super().__init__(("127.0.0.1", 0), Request)
        self.folder = folder
        self.url = f"http://127.0.0.1:{self.server_port}{folder}"
        self.is_stalled = False
        self.withheld = set()
        self.aliases = {}
        self.stopped = threading.Event()
        threading.Thread(target=self.serve_forever, daemon=True).start()

    def stop(self):
        self.stopped.set()
        self.shutdown()
        self.server_close()

    def stall(self):
        self.is_stalled = True


class Request(http.server.SimpleHTTPRequestHandler):
    def __init__(self, *arguments):
        super().__init__(*arguments, directory=os.environ["SITE"])

    def do_GET(self):
        name = self.path.removeprefix(self.server.folder).partition("?")[0]
        if self.server.is_stalled:
            self.server.stopped.wait()
        elif self.path.startswith(self.server.folder) and name not in self.server.withheld:
            self.path = "/" + self.server.aliases.get(name, name)
            super().do_GET()
        else:
            self.send_error(404)

    def end_headers(self):
        # Otherwise the browser's ordinary cache could pass these tests by itself.
        self.send_header("Cache-Control", "no-store")
        super().end_headers()

    def log_message(self, *_):
        pass
