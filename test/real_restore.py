#!/usr/bin/env python3
# Restores with the built program, over real sockets and onto a real disk. PROGRAM is its path, and
# PORT is a free port.
import contextlib
import json
import os
import pathlib
import random
import stat
import subprocess
import sys
import threading

sys.dont_write_bytecode = True
import server

MIB = 1 << 20
noise = random.Random(1).randbytes


class Handler(server.Handler):
    def send_chunks(self, hashes):
        self.server.downloads.append(hashes)
        if self.server.on_download(len(self.server.downloads)):
            self.close_connection = True
        else:
            super().send_chunks(hashes)


@contextlib.contextmanager
def fresh_server(name, port=int(os.environ["PORT"])):
    """Runs a case in a folder of its own."""
    os.mkdir(name)
    os.chdir(name)
    with server.Server(pathlib.Path("vault").resolve(), port, Handler) as vault:
        vault.downloads = []
        vault.on_download = lambda count: False  # If it returns true, there's no reply.
        threading.Thread(target=vault.serve_forever, daemon=True).start()
        yield vault
        vault.shutdown()
    os.chdir("..")


def command(*words, journal="restores", url=os.environ["URL"]):
    return [os.environ["PROGRAM"], *words, "--server", url, "--journal", journal, "--rate", "60000"]


def run(exit_code, *words, **options):
    done = subprocess.run(command(*words, **options), capture_output=True, text=True, timeout=240)
    assert done.returncode == exit_code, done
    return done


def write_files(folder, files):
    for name, contents in files.items():
        file = pathlib.Path(folder, name)
        file.parent.mkdir(parents=True, exist_ok=True)
        file.write_bytes(contents)


def back_up(files, *words):
    write_files("data", files)
    run(0, "data", *words, journal="backups")


def files_in(folder):
    paths = pathlib.Path(folder).rglob("*")
    return {str(path.relative_to(folder)): path.read_bytes() for path in paths if path.is_file()}


def chunks_of(vault, path):
    return [chunk["hash"] for chunk in json.loads(vault.manifest_file(path).read_bytes())["chunks"]]


def asked_for(vault):
    return [name for hashes in vault.downloads for name in hashes]


with fresh_server("four files") as vault:
    vault.page_size = 3
    files = {"a.txt": b"one", "d/b.txt": b"three", "d/e": b"", "dd": b"four"}
    back_up(files)
    assert run(0, "--restore", "out").stdout.endswith("Restored 4 files: 12 bytes fetched, 0 skipped\n")
    assert files_in("out") == files
    assert [stat.S_IMODE(os.stat(path).st_mode) for path in ("out", "out/d", "out/dd")] == [0o700, 0o700, 0o600]

    vault.downloads.clear()
    assert run(0, "--restore", "out").stdout.endswith("Restored 4 files: 0 bytes fetched, 12 skipped\n")
    assert not vault.downloads
    assert run(0, "--restore", "part", "--only", "d/").stdout.endswith("Restored 2 files: 5 bytes fetched, 0 skipped\n")
    assert files_in("part") == {"d/b.txt": b"three", "d/e": b""}
    run(1, "--restore", "part", "--only", "a")
    run(0, "data")

with fresh_server("an edited file") as vault:
    files = {"disk.img": noise(5_000_000), "zeros": bytes(3_145_728)}
    back_up(files)
    edited = b"0123456789" + files["disk.img"]
    image = pathlib.Path("data/disk.img")
    image.write_bytes(edited)
    image.chmod(0o640)
    os.remove("data/zeros")

    done = run(1, "--restore", "data")
    assert "disk.img: not restored" in done.stderr and image.read_bytes() == edited, done
    assert "zeros: 1,048,576 bytes fetched, 2,097,152 skipped\n" in done.stdout, done

    vault.downloads.clear()
    run(0, "--restore", "data", "--replace")
    assert files_in("data") == files and stat.S_IMODE(image.stat().st_mode) == 0o640

    original = chunks_of(vault, "disk.img")
    back_up({"disk.img": edited})  # This shows how the edited file is cut.
    assert asked_for(vault) == [name for name in original if name not in chunks_of(vault, "disk.img")]

KEEPING = ("--restore", "out", "--replace", "--keep-old")

with fresh_server("old files") as vault:
    files = {"a.txt": b"one", "d/b.txt": b"three", "new": b"five", "same": b"four"}
    back_up(files)
    write_files("out", {"a.txt": b"mine", "d/b.txt": b"x", "d/b.txt.old": b"older", "same": b"four"})
    in_2020 = 1_600_000_000_123_456_789
    os.chmod("out/a.txt", 0o640)
    os.utime("out/a.txt", ns=(in_2020, in_2020))
    modified = os.stat("out/a.txt").st_mtime_ns

    with open("out/d/b.txt", "ab"):  # A file that's open for writing takes another route.
        assert run(0, *KEEPING).stdout.splitlines() == [
            "a.txt: 3 bytes fetched, 0 skipped, old file kept as a.txt.old",
            "d/b.txt: 5 bytes fetched, 0 skipped, old file kept as d/b.txt.old.2",
            "new: 4 bytes fetched, 0 skipped",
            "same: 0 bytes fetched, 4 skipped",
            "Restored 4 files: 12 bytes fetched, 4 skipped",
        ]
    files |= {"a.txt.old": b"mine", "d/b.txt.old": b"older", "d/b.txt.old.2": b"x"}
    assert files_in("out") == files
    assert [stat.S_IMODE(os.stat(path).st_mode) for path in ("out/a.txt", "out/a.txt.old")] == [0o640, 0o640]
    assert os.stat("out/a.txt.old").st_mtime_ns == modified and os.stat("out/a.txt.old").st_nlink == 1

    assert run(0, *KEEPING).stdout.endswith("Restored 4 files: 0 bytes fetched, 16 skipped\n")
    assert files_in("out") == files

with fresh_server("taken names") as vault:
    back_up({"a": b"one", "a.old": b"two", "a.old.2/x": b"six"})
    write_files("out", {"a": b"mine"})
    os.symlink("nowhere", "out/a.old.3")
    assert run(0, *KEEPING, "--only", "a").stdout.startswith("a: 3 bytes fetched, 0 skipped, old file kept as a.old.4\n")
    assert sorted(os.listdir("out")) == ["a", "a.old.3", "a.old.4"]
    assert files_in("out") == {"a": b"one", "a.old.4": b"mine"}

with fresh_server("a long name") as vault:
    long = "n" * 255
    back_up({long: b"one", "z": b"two"})
    write_files("out", {long: b"mine", "z": b"mine"})
    done = run(1, *KEEPING)
    assert f'"{long}": not restored' in done.stderr, done
    assert done.stdout == "z: 3 bytes fetched, 0 skipped, old file kept as z.old\nRestored 1 file: 3 bytes fetched, 0 skipped\n"
    assert files_in("out") == {long: b"mine", "z": b"two", "z.old": b"mine"}

with fresh_server("a kill") as vault:
    files = {"big": noise(20_000_000)}
    back_up(files)
    with subprocess.Popen(command("--restore", "out")) as process:
        vault.on_download = lambda count: count == 3 and (process.kill() or True)
        assert process.wait(120) == -9
    assert not os.path.exists("out/big")

    other_port = int(os.environ["PORT"]) + 1
    with fresh_server("other", other_port) as other:
        assert "found nothing to back up" in run(1, "../out", url=f"http://127.0.0.1:{other_port}").stderr
        assert not other.paths

    run(0, "--restore", "out")
    assert [name for hashes in vault.downloads[3:] for name in hashes] == chunks_of(vault, "big")[32:]
    assert os.listdir("out") == ["big"] and files_in("out") == files

with fresh_server("nested folders") as vault:
    files = {"sub/big": noise(20_000_000)}
    back_up(files)
    fetched = chunks_of(vault, "sub/big")[:32]
    for folder in "data/recovered", "e":
        vault.downloads.clear()
        with subprocess.Popen(command("--restore", folder)) as process:
            vault.on_download = lambda count: count == 4 and (process.kill() or True)
            assert process.wait(120) == -9
    vault.on_download = lambda count: False

    for folder in "data", "e/sub":
        run(0, "--restore", folder)
    for folder in "data/recovered", "e":
        vault.downloads.clear()
        run(0, "--restore", folder)
        assert not set(asked_for(vault)) & set(fetched)
        assert files_in(folder)["sub/big"] == files["sub/big"]

# Names come back byte for byte, and a link or a path can't lead out of the folder.
with fresh_server("odd names") as vault:
    names = [os.fsdecode(b"bad\xff/\xfe"), "bad\U0010feff", "日" * 85, "new\nline", "-x", "a/" * 100 + "deep"]
    files = {name: os.fsencode(name) for name in names}
    back_up(files)
    run(0, "--restore", "out")
    assert files_in("out") == files
    run(0, "--restore", "part", "--only", os.fsdecode(b"bad\xff"))
    assert list(files_in("part")) == names[:1]

    write_files("mine", dict.fromkeys(names, b"mine"))
    assert len(run(1, "--restore", "mine", "--replace", "--keep-old").stdout.splitlines()) == len(names)
    kept = {f"{name}.old": b"mine" for name in names if name != "日" * 85}
    assert files_in("mine") == files | kept | {"日" * 85: b"mine"}

    os.mkdir("elsewhere")
    os.symlink("../elsewhere", "out/l")
    hostile = ["../elsewhere/a", os.path.abspath("elsewhere/b"), "l/c", "x" * 256]
    for path in hostile:
        vault.manifest_file(path).write_text(json.dumps({"path": path, "size": 0, "chunks": []}))
        vault.paths.add(path)
    assert run(1, "--restore", "out", "--replace").stderr.count(": not restored: ") == len(hostile)
    assert not os.listdir("elsewhere") and files_in("out") == files

# The largest chunks, and a manifest that's longer than a reply usually may be.
with fresh_server("large replies") as vault:
    files = {"large": b"a" * (64 * MIB) + b"b" * (64 * MIB) + b"c"}
    back_up(files, "--chunk-size", str(16 * MIB))
    assert max(map(len, vault.restore("large"))) == 64 * MIB

    files["long"] = b"c" * 200_000
    name = vault.store(b"c")
    chunks = [{"hash": name, "offset": offset, "size": 1} for offset in range(200_000)]
    manifest = json.dumps({"path": "long", "size": 200_000, "chunks": chunks})
    assert vault.manifest_file("long").write_text(manifest) > 16 * MIB
    vault.paths.add("long")
    run(0, "--restore", "out")
    assert files_in("out") == files
