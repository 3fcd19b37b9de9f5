"""A stand-in storage server, for the demo and the scripts in test/.

    python3 storage_server.py SIZES.json PORT

SIZES.json maps each file's name to its size. The server stops after five minutes.
"""
import bisect
import json
import sys
import threading
import time
from http.server import BaseHTTPRequestHandler, ThreadingHTTPServer
from urllib.parse import parse_qsl, urlsplit

PAGE_SIZE = 1000


def start(sizes, port, unlisted=frozenset(), allows=lambda call: True):
    """Serves in the background until this process ends, and returns its port.

    The listing leaves out `unlisted`, and only lookups see a later change to `sizes`. `allows`
    is given each call's path and query, and the call gets a 429 if it says no.
    """
    listed = sorted(sizes.keys() - unlisted)
    listed_sizes = dict(sizes)

    class Handler(BaseHTTPRequestHandler):
        protocol_version = "HTTP/1.1"
        disable_nagle_algorithm = True

        def do_GET(self):
            url = urlsplit(self.path)
            query = dict(parse_qsl(url.query, keep_blank_values=True))
            if not allows(self.path):
                self.reply(429, {})
            elif url.path == "/files":
                first = bisect.bisect_left(listed, query.get("page", query["prefix"]))
                names = [n for n in listed[first:first + PAGE_SIZE + 1] if n.startswith(query["prefix"])]
                next_page = names.pop() if len(names) > PAGE_SIZE else None
                rows = [{"name": name, "size": listed_sizes[name]} for name in names]
                self.reply(200, {"files": rows, "next_page": next_page})
            elif url.path == "/file" and query["name"] in sizes:
                self.reply(200, {"name": query["name"], "size": sizes[query["name"]]})
            else:
                self.reply(404, {})

        def reply(self, status, value):
            body = json.dumps(value).encode()
            self.send_response(status)
            self.send_header("content-length", str(len(body)))
            self.end_headers()
            self.wfile.write(body)

        def log_message(self, *_):
            pass

    class Server(ThreadingHTTPServer):
        request_queue_size = 64

    server = Server(("127.0.0.1", port), Handler)
    threading.Thread(target=server.serve_forever, daemon=True).start()
    return server.server_port


if __name__ == "__main__":
    with open(sys.argv[1]) as file:
        start(json.load(file), int(sys.argv[2]))
    time.sleep(300)
