"""Serves a built site on the loopback address, over a connection that can be made to fail."""
import functools
import http.server
import os
import threading


class Host(http.server.ThreadingHTTPServer):
    def __init__(self, site):
        super().__init__(("127.0.0.1", 0), functools.partial(Handler, directory=site))
        self.address = f"http://127.0.0.1:{self.server_port}"
        self.is_moving, self.has_dropped = threading.Event(), False
        self.set_connection("fast")
        threading.Thread(target=self.serve_forever, daemon=True).start()

    def set_connection(self, connection):
        """A "slow" one holds each request until it's changed, and a "dropped" one answers none."""
        self.has_dropped = connection == "dropped"
        if connection == "slow":
            self.is_moving.clear()
        else:
            self.is_moving.set()

    def handle_error(self, request, client):
        pass  # A tab that's closed breaks off its requests.


class Handler(http.server.SimpleHTTPRequestHandler):
    def do_GET(self):
        # The page fetches its other screens once it's idle, and that would be a race.
        if "/when-idle-" in self.path:
            return self.send_error(503)
        self.server.is_moving.wait()
        if self.server.has_dropped:
            return
        if not os.path.isfile(self.translate_path(self.path)):
            self.path = "/index.html"
        super().do_GET()

    def log_message(self, *arguments):
        pass
