#!/usr/bin/env python3
# Runs the built program over real sockets, with large files: killed partway, over a link that
# breaks, and after an insertion. PROGRAM is its path, and PORT is a free port.
import os
import pathlib
import random
import subprocess
import sys
import threading
import time

sys.dont_write_bytecode = True
import server

MIB = 1 << 20


class UnreliableHandler(server.Handler):
    breaks_after = None  # The link drops any request after this many bytes.
    uploads = 0          # The third gets no reply, and the test kills the run while it waits.
    third_upload, killed = threading.Event(), threading.Event()
    max_body = None      # A larger request gets a 413 before it's read, as it does from a proxy.
    refusals = 0
    busy_status = None   # The next request gets this and a Retry-After, and the link then breaks.
    arrivals = []

    def do_POST(self):
        self.arrivals.append(time.monotonic())
        if self.busy_status:
            self.ask_for_wait()
        elif self.max_body and int(self.headers["Content-Length"]) > self.max_body:
            UnreliableHandler.refusals += 1
            self.close_connection = True
            self.reply(413)
        else:
            super().do_POST()

    def ask_for_wait(self):
        self.rfile.read(int(self.headers["Content-Length"]))
        self.send_response(self.busy_status)
        UnreliableHandler.busy_status = None
        self.send_header("Retry-After", "3")
        self.send_header("Content-Length", "100")
        self.end_headers()
        self.close_connection = True

    def read_body(self, size):
        body = super().read_body(min(size, self.breaks_after or size))
        if self.path == "/chunks" and len(body) == size:
            UnreliableHandler.uploads += 1
            if self.uploads == 3:
                self.third_upload.set()
                self.killed.wait(120)
                return b""
        return body


vault = server.Server("vault", int(os.environ["PORT"]), UnreliableHandler)
threading.Thread(target=vault.serve_forever, daemon=True).start()
command = [os.environ["PROGRAM"], "data", "--server", os.environ["URL"], "--journal", "journals", "--rate", "60000"]
data = pathlib.Path("data")
data.mkdir()
noise = random.Random(1).randbytes


def back_up():
    """Checks that every file can be restored, and returns the bytes sent."""
    output = subprocess.run(command, check=True, stdout=subprocess.PIPE, text=True, timeout=240).stdout
    files = [file for file in data.iterdir() if file.is_file()]
    for file in files:
        assert b"".join(vault.restore(file.name)) == file.read_bytes(), file

    words = output.splitlines()[-1].replace(",", "").split()
    sent, skipped = int(words[4]), int(words[7])
    assert sent + skipped == sum(file.stat().st_size for file in files), output
    return sent


# A run that's killed is resumed, and sends just what the server hadn't stored.
large = noise(200 * MIB)
(data / "large").write_bytes(large)
with subprocess.Popen(command) as process:
    reached = UnreliableHandler.third_upload.wait(120)
    process.kill()
UnreliableHandler.killed.set()
assert reached and not any(vault.manifests.iterdir())
stored = sum(chunk.stat().st_size for chunk in vault.chunks.iterdir())
assert stored > 0 and back_up() == len(large) - stored

sizes = [len(piece) for piece in vault.restore("large")]
assert max(sizes) <= MIB and min(sizes[:-1]) >= 64 << 10

# An insertion sends only the chunks near it, and a named pipe doesn't hold the run up.
(data / "large").write_bytes(large[: 100 * MIB] + b"inserted" + large[100 * MIB :])
os.mkfifo(data / "pipe")
assert 0 < back_up() <= MIB

# A link that can't carry a full batch still gets a file there.
UnreliableHandler.breaks_after = 2 * MIB
(data / "with spaces, \"quotes\" and é").write_bytes(noise(6 * MIB))
assert back_up() == 6 * MIB

# A chunk that the server won't take stops the run at once, and the advice that it gives works.
UnreliableHandler.max_body = MIB
for file in list(data.iterdir()):
    file.unlink()
(data / "zeros").write_bytes(bytes(3 * MIB))
refused = subprocess.run(command, capture_output=True, text=True, timeout=60)
assert refused.returncode == 3 and "1048576 bytes, so lower --chunk-size" in refused.stderr, refused
assert UnreliableHandler.refusals == 1
command += ["--chunk-size", "131072"]
assert back_up() == MIB // 2

# A server that asks for a wait gets it, even if the link breaks before the rest of its reply.
for status in 429, 503:
    UnreliableHandler.arrivals.clear()
    UnreliableHandler.busy_status = status
    back_up()
    refused_at, retried_at, *_ = UnreliableHandler.arrivals
    assert retried_at - refused_at >= 3, (status, retried_at - refused_at)

# Each bad byte of a name that isn't UTF-8 is escaped, and no other name is sent the same way.
(data / os.fsdecode(b"bad\xff")).write_bytes(b"one")
(data / "bad\U0010feff").write_bytes(b"two")
subprocess.run(command, check=True, stdout=subprocess.DEVNULL, timeout=60)
assert b"".join(vault.restore("bad\U0010feff")) == b"one"
escaped = "".join(chr(0x10FE00 + byte) for byte in "\U0010feff".encode())
assert b"".join(vault.restore("bad" + escaped)) == b"two"

# A name can be as long as the disk allows, and the sample server keeps it.
(data / ("日" * 85)).write_bytes(b"three")
subprocess.run(command, check=True, stdout=subprocess.DEVNULL, timeout=20)
assert b"".join(vault.restore("日" * 85)) == b"three"

# A folder is known by its whole path, byte for byte, and --moved replaces it with no chunk sent.
parent = pathlib.Path(*["long" * 50] * 10)
parent.mkdir(parents=True)
moved, other = (parent / os.fsdecode(name) for name in (b"new\n\xff", b"new\n\xfe"))
data.rename(moved)
other.mkdir()
os.symlink(moved, "link")


def run_with(*words):
    """Returns the run, and how many requests it made."""
    UnreliableHandler.arrivals.clear()
    run = subprocess.run([command[0], *words, *command[2:]], capture_output=True, text=True, timeout=60)
    return run, len(UnreliableHandler.arrivals)


run, requests = run_with(moved)
assert (run.returncode, run.stdout, requests) == (2, "", 0) and str(data.resolve()) in run.stderr, run
for words in ["--moved", moved], ["link"]:
    run, requests = run_with(*words)
    assert run.returncode == 0 and requests == len(os.listdir(moved)), run  # Just the manifests.
run, requests = run_with(other)
assert (run.returncode, requests) == (2, 0) and str(parent.resolve()) in run.stderr, run
