#!/usr/bin/env python3
# Backs up and restores over https, with handshakes that take nearly the 25 seconds that they may.
# PROGRAM is the built program's path, and PORT is a free port.
import os
import pathlib
import subprocess
import sys
import threading
import time

sys.dont_write_bytecode = True
import server


class SlowHandler(server.Handler):
    delay = 0

    def setup(self):
        time.sleep(self.delay)
        super().setup()


vault = server.Server("vault", int(os.environ["PORT"]), SlowHandler)
os.environ["SSL_CERT_FILE"] = str(vault.use_https())
threading.Thread(target=vault.serve_forever, daemon=True).start()


def run_together(*commands):
    """Returns what each run printed."""
    address = f"https://127.0.0.1:{vault.server_port}"
    runs = [
        subprocess.Popen([os.environ["PROGRAM"], *words, "--server", address], stdout=subprocess.PIPE, text=True)
        for words in commands
    ]
    try:
        assert [run.wait(120) for run in runs] == [0] * len(runs)
        return [run.stdout.read() for run in runs]
    finally:
        for run in runs:
            run.kill()


os.mkdir("data")
pathlib.Path("data/a").write_text("one")
backing_up = ["data", "--journal", "backups"]
run_together(backing_up)

SlowHandler.delay = 22
backed_up, restored = run_together(backing_up, ["--restore", "out", "--journal", "restores"])
assert backed_up.endswith("Backed up 1 file: 0 bytes sent, 3 skipped\n"), backed_up
assert restored.endswith("Restored 1 file: 3 bytes fetched, 0 skipped\n"), restored
assert pathlib.Path("out/a").read_text() == "one"
