#!/usr/bin/env python3
# Backs up and restores over https, through a relay that delays everything by 6 seconds each way.
# It takes two minutes.
#
#     slow/congested_link.py PROGRAM
import asyncio
import contextlib
import os
import pathlib
import sys
import tempfile
import threading
import time

sys.dont_write_bytecode = True
sys.path.insert(0, str(pathlib.Path(__file__).resolve().parent.parent / "test"))
import server

DELAY = 6
program = os.path.abspath(sys.argv[1])


async def pass_on(reader, writer):
    loop = asyncio.get_running_loop()
    with contextlib.suppress(ConnectionError):
        while data := await reader.read(1 << 16):
            loop.call_later(DELAY, writer.write, data)
    loop.call_later(DELAY, writer.close)


async def check(vault):
    async def connect(from_client, to_client):
        from_server, to_server = await asyncio.open_connection(*vault.server_address)
        with contextlib.suppress(asyncio.CancelledError):
            await asyncio.gather(pass_on(from_client, to_server), pass_on(from_server, to_client))

    relay = await asyncio.start_server(connect, "127.0.0.1", 0)
    address = f"https://127.0.0.1:{relay.sockets[0].getsockname()[1]}"
    for words, totals in [
        (["data"], "Backed up 1 file: 3 bytes sent, 0 skipped\n"),
        (["--restore", "out"], "Restored 1 file: 3 bytes fetched, 0 skipped\n"),
    ]:
        start = time.monotonic()
        run = await asyncio.create_subprocess_exec(
            program, *words, "--server", address, "--journal", "journals", stdout=asyncio.subprocess.PIPE
        )
        output, _ = await run.communicate()
        assert run.returncode == 0 and output.decode().endswith(totals), (run.returncode, output)
        print(f"{totals.strip()}, in {time.monotonic() - start:.0f} s")


with tempfile.TemporaryDirectory() as folder:
    os.chdir(folder)
    os.mkdir("data")
    pathlib.Path("data/a").write_text("one")
    vault = server.Server("vault", 0)
    os.environ["SSL_CERT_FILE"] = str(vault.use_https())
    threading.Thread(target=vault.serve_forever, daemon=True).start()
    asyncio.run(check(vault))
    assert pathlib.Path("out/a").read_text() == "one"
