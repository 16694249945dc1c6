"""A small backup server that keeps everything in a folder, for the tests and for trying the tool.

    python3 test/server.py FOLDER PORT
"""
import hashlib
import http.server
import json
import pathlib
import re
import ssl
import subprocess
import sys


class Server(http.server.ThreadingHTTPServer):
    page_size = 1000  # The most paths in one reply.

    def __init__(self, folder, port, handler=None):
        super().__init__(("127.0.0.1", port), handler or Handler)
        self.chunks = pathlib.Path(folder, "chunks")
        self.manifests = pathlib.Path(folder, "manifests")
        self.chunks.mkdir(parents=True, exist_ok=True)
        self.manifests.mkdir(exist_ok=True)
        self.paths = {json.loads(file.read_bytes())["path"] for file in self.manifests.glob("*.json")}

    def use_https(self):
        """Returns the file of its new certificate. A connection's thread does its handshake."""
        certificate, key = (self.chunks.parent / name for name in ("certificate.pem", "key.pem"))
        subprocess.run(
            ["openssl", "req", "-x509", "-newkey", "ec", "-pkeyopt", "ec_paramgen_curve:P-256", "-nodes",
             "-subj", "/CN=vault", "-addext", "subjectAltName=IP:127.0.0.1",
             "-addext", "basicConstraints=critical,CA:FALSE", "-out", certificate, "-keyout", key],
            check=True, capture_output=True,
        )
        context = ssl.SSLContext(ssl.PROTOCOL_TLS_SERVER)
        context.load_cert_chain(certificate, key)
        self.socket = context.wrap_socket(self.socket, server_side=True, do_handshake_on_connect=False)
        return certificate.resolve()

    def has(self, name):
        return re.fullmatch("[0-9a-f]{64}", name) and (self.chunks / name).exists()

    def store(self, content):
        name = hashlib.sha256(content).hexdigest()
        draft = self.chunks / f"{name}.draft"
        draft.write_bytes(content)
        draft.replace(self.chunks / name)
        return name

    def manifest_file(self, path):
        # A path may be too long to be a file's name.
        return self.manifests / f"{hashlib.sha256(path.encode()).hexdigest()}.json"

    def paths_after(self, after):
        # Python compares code points, which is the order of their bytes in UTF-8.
        return [path for path in sorted(self.paths) if path > after][: self.page_size]

    def restore(self, path):
        """Yields the pieces of a file that was backed up."""
        for chunk in json.loads(self.manifest_file(path).read_bytes())["chunks"]:
            yield (self.chunks / chunk["hash"]).read_bytes()


class Handler(http.server.BaseHTTPRequestHandler):
    protocol_version = "HTTP/1.1"
    disable_nagle_algorithm = True

    def do_POST(self):
        size = int(self.headers["Content-Length"])
        body = self.read_body(size)
        if len(body) < size:
            self.close_connection = True
        elif self.path == "/chunks/query":
            self.reply(200, held=list(filter(self.server.has, json.loads(body)["hashes"])))
        elif self.path == "/chunks":
            self.reply(200, stored=[self.server.store(content) for content in self.files(body)])
        elif self.path == "/manifests":
            self.save_manifest(body)
        elif self.path == "/manifests/list":
            self.reply(200, paths=self.server.paths_after(json.loads(body)["after"]))
        elif self.path == "/manifests/get":
            self.send_manifest(json.loads(body)["path"])
        elif self.path == "/chunks/get":
            self.send_chunks(json.loads(body)["hashes"])
        else:
            self.reply(404)

    def read_body(self, size):
        return self.rfile.read(size)

    def files(self, body):
        parts = (b"\r\n" + body).split(b"\r\n--" + self.headers.get_boundary().encode())[1:-1]
        return [part.partition(b"\r\n\r\n")[2] for part in parts]

    def save_manifest(self, body):
        manifest = json.loads(body)
        if not all(self.server.has(chunk["hash"]) for chunk in manifest["chunks"]):
            return self.reply(409)
        file = self.server.manifest_file(manifest["path"])
        draft = file.with_suffix(".draft")  # A restore may be reading the earlier one.
        draft.write_bytes(body)
        draft.replace(file)
        self.server.paths.add(manifest["path"])
        self.reply(200, saved=manifest["path"])

    def send_manifest(self, path):
        file = self.server.manifest_file(path)
        if not file.exists():
            return self.reply(404)
        self.send_body(200, "application/json", file.read_bytes())

    def send_chunks(self, hashes):
        if not all(map(self.server.has, hashes)):
            return self.reply(404)
        contents = b"".join((self.server.chunks / name).read_bytes() for name in hashes)
        self.send_body(200, "application/octet-stream", contents)

    def reply(self, status, **fields):
        self.send_body(status, "application/json", json.dumps(fields).encode())

    def send_body(self, status, content_type, body):
        self.send_response(status)
        self.send_header("Content-Type", content_type)
        self.send_header("Content-Length", str(len(body)))
        self.end_headers()
        self.wfile.write(body)

    def log_message(self, *_):
        pass


if __name__ == "__main__":
    Server(sys.argv[1], int(sys.argv[2])).serve_forever()
