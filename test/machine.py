"""A fake machine that serves a folder: python3 test/machine.py FOLDER PORT"""
import hashlib
import json
import sys
from http.server import BaseHTTPRequestHandler, ThreadingHTTPServer
from pathlib import Path
from urllib.parse import unquote


class Machine(ThreadingHTTPServer):
    def __init__(self, folder, port):
        super().__init__(("127.0.0.1", port), Handler)
        self.folder = Path(folder)
        self.offsets = []  # where each fetch began
        self.cut_after = None  # the link breaks after this many bytes of each answer
        self.stall = None  # an Event that a broken link stays silent until
        self.versions = {}

    def version(self, path):
        stat = path.stat()
        key = (path, stat.st_mtime_ns, stat.st_size)
        if key not in self.versions:
            self.versions[key] = hashlib.sha256(path.read_bytes()).hexdigest()
        return self.versions[key]


class Handler(BaseHTTPRequestHandler):
    def do_GET(self):
        if self.path == "/files":
            self.list_files()
        else:
            self.send_range(self.server.folder / Path(unquote(self.path)).name)

    def list_files(self):
        files = [
            {"name": path.name, "version": self.server.version(path), "size": path.stat().st_size}
            for path in sorted(self.server.folder.iterdir())
        ]
        body = json.dumps({"files": files}).encode()
        self.send_head(200, len(body), {})
        self.wfile.write(body)

    def send_range(self, path):
        machine = self.server
        if not path.is_file():
            return self.send_error(404)
        tag = f'"{machine.version(path)}"'
        if self.headers["If-Match"] != tag:
            return self.send_error(412)

        first, last = map(int, self.headers["Range"].removeprefix("bytes=").split("-"))
        with path.open("rb") as file:
            file.seek(first)
            body = file.read(last + 1 - first)
        content_range = f"bytes {first}-{last}/{path.stat().st_size}"
        self.send_head(206, len(body), {"ETag": tag, "Content-Range": content_range})
        self.wfile.write(body[: machine.cut_after])
        machine.offsets.append(first)
        if machine.stall:
            machine.stall.wait(60)

    def send_head(self, status, size, headers):
        self.send_response(status)
        for name, value in {"Content-Length": size, **headers}.items():
            self.send_header(name, value)
        self.end_headers()

    def log_message(self, *_):
        pass


if __name__ == "__main__":
    Machine(sys.argv[1], int(sys.argv[2])).serve_forever()
