// Backups that the server refuses, or that the link, the disk or a kill cuts short.
import file_details
import tasks
import server/scenarios {
  Behavior, CommandResult, FakeResponse, Peers, checkpoint, main_host, set_peer, set_peer_behavior,
  start_command, wait, wait_for, write_file,
}
import ../sample_data { noise }
import ./fake_server { Vault, expect_ten_tries, has_no_repeated_upload, shortest_gap }
import ./runs { back_up, backup_words, is_backed_up, names_not, run_patiently, with_files }

with scenarios
with Peers = Vault {}

// ## Refusals

test "a server that refuses the user stops the run" {
  with_files([("data/a", "1"), ("data/b", "2")], () => {
    set_peer("vault", :status(401))
    expect back_up() == CommandResult {
      exit_code: 3,
      stdout: "Backed up 0 files: 0 bytes sent, 0 skipped\n",
      stderr: "chunkup: stopped early: the server responded with status 401\n",
    }
  })
}

test "a refused manifest stops the run only if the others would be refused too" {
  with_files([("data/a", "1"), ("data/b", "2")], () => {
    (status, exit_code, manifests) = each((each(400, 409, 413, 422), 1, 2), (403, 3, 1))
    set_peer_behavior("vault", Behavior { path: "/manifests", response: :status(status) })
    since = checkpoint()
    expect back_up().exit_code == exit_code
    expect since.outgoing_calls("POST /manifests").size == manifests
  })
}

test "a chunk that's too large for the server is sent once, and the user is told what to change" {
  with_files([("data/a", List.filled(3 * 1024, u8(0))), ("data/b", "1")], () => {
    Peers.max_upload_bytes = 1024
    since = checkpoint()
    expect back_up() == CommandResult {
      exit_code: 3,
      stdout: "Backed up 0 files: 0 bytes sent, 0 skipped\n",
      stderr: "chunkup: stopped early: the server won't take a chunk of 1024 bytes, "
        + "so lower --chunk-size\n",
    }

    expect since.outgoing_calls("POST").size == 2  // The query, and one upload.
  })
}

test "a server that takes one chunk, but not a full batch, gets the file" {
  with_files([("data/a", noise(1, 5000))], () => {
    Peers.max_upload_bytes = 1400
    expect back_up().stdout.starts_with("a: 5,000 bytes sent") and is_backed_up("a")
  })
}

// ## When things fail

test "whatever fails, the next run finishes and sends nothing that the server has" {
  with_files([("data/a", noise(1, 5000)), ("data/b", "1")], () => {
    first = simulate(() => back_up())
    expect first.exit_code != 0 or (is_backed_up("a") and is_backed_up("b"))

    held = Set.of(Peers.chunks.keys())
    Peers.uploads.clear()
    expect back_up().exit_code == 0 and is_backed_up("a") and is_backed_up("b")
    expect not Peers.uploads.any(hash => held.has(hash)) and Peers.early_manifests == 0
  })
}

test "a run that's killed is resumed from its journal" {
  with_files([("data/a", noise(1, 20_000))], () => {
    process = start_command(backup_words("--rate 6"))
    wait_for(1m, () => Peers.chunks.size > 0)
    wait(1s)
    process.signal(:kill)
    expect process.wait_for_exit(1s) == 137 and Peers.files.is_empty()

    confirmed = Peers.chunks.keys()
    skipped = Peers.chunks.values().sum(bytes => bytes.size)
    since = checkpoint()
    expect back_up().stdout
      .contains("{(20_000 - skipped).with_commas()} bytes sent, {skipped.with_commas()} skipped")
    expect not since.outgoing_calls("POST /chunks")
      .any(call => confirmed.any(hash => call.contains(hash)))
    expect is_backed_up("a")
  })
}

test "a run gives up on a network that stays down, and the next carries on" {
  with_files([("data/a", noise(1, 20_000))], () => {
    process = start_command(backup_words("--rate 6"))
    wait_for(1m, () => Peers.chunks.size > 0)
    wait(1s)
    set_peer("vault", each(:down, :stall, :drop))
    expect process.wait_for_exit(30m) == 3

    sent = Peers.chunks.values().sum(bytes => bytes.size)
    expect process.stdout() == "Backed up 0 files: {sent.with_commas()} bytes sent, 0 skipped\n"
    set_peer("vault", :ok)
    expect back_up().exit_code == 0 and is_backed_up("a") and has_no_repeated_upload()
  })
}

test "a call that keeps failing is tried ten times, after waits that grow from 1 s to 1 min" {
  with_files([("data/a", "1"), ("data/b", "2")], () => {
    for call in 1..=20 { Peers.mishaps[call] = FakeResponse { status: 500 } }
    expect back_up().exit_code == 3 and Peers.files.is_empty()
    expect_ten_tries(Peers.arrivals)
  })
}

test "a call times out only after 2 minutes with no progress" {
  with_files([("data/a", "1")], () => {
    (behavior, exit_code) = each(
      (Behavior { response: :slow(119s) }, 0),
      (Behavior { send_duration: 5m }, 0),
      (Behavior { response: :slow(121s) }, 3),
    )

    set_peer_behavior("vault", behavior)
    since = checkpoint()
    expect start_command(backup_words()).wait_for_exit(1h) == exit_code
    expect since.outgoing_calls("POST").size == if exit_code == 0 { 3 } else { 10 }
  })
}

test "of two runs at once, one gives way" {
  with_files([("data/a", noise(1, 5000))], () => {
    // At this rate a run lasts long enough that the two always overlap.
    runs = simulate(only: [], () => tasks.map_index(2, _ => back_up("--rate 1")))
    expect runs.map(run => run.exit_code).sorted() == [0, 2]
    expect runs.any(run => run.stderr == "chunkup: another run is using this server\n")
    expect is_backed_up("a") and has_no_repeated_upload()
  })
}

// ## Manifests that don't get through

test "a manifest that never gets through is reported, and the next file is backed up" {
  with_files([("data/a.img", "1"), ("data/b.txt", "2")], () => {
    Peers.manifest_mishaps["a.img"] = FakeResponse { status: 500 }
    expect run_patiently(backup_words()) == CommandResult {
      exit_code: 1,
      stdout: "b.txt: 1 byte sent, 0 skipped\nBacked up 1 file: 2 bytes sent, 0 skipped\n",
      stderr: """
        chunkup: a.img: not backed up: the server responded with status 500
        chunkup: the backup is incomplete

        """,
    }

    expect Peers.files.keys() == ["b.txt"]
  })
}

test "each manifest has ten tries of its own, and is reported with its last failure" {
  with_files([("data/a", "1"), ("data/b", "2")], () => {
    for name in ["a", "b"] { Peers.manifest_mishaps[name] = FakeResponse { status: 500 } }
    Peers.mishaps[12] = FakeResponse { status: 502 }
    run = run_patiently(backup_words())
    expect run.exit_code == 1
    expect run.stderr.starts_with("chunkup: a: not backed up: the server responded with status 502")

    // Each file begins with a query and an upload.
    expect_ten_tries(Peers.arrivals[2..12])
    expect_ten_tries(Peers.arrivals[14..])
  })
}

test "a wait that's asked for at a manifest's last try holds back the next file" {
  with_files([("data/a", "1"), ("data/b", "2")], () => {
    Peers.manifest_mishaps["a"] = FakeResponse { status: 429, headers: [("retry-after", "600")] }
    expect run_patiently(backup_words()).exit_code == 1 and is_backed_up("b")
    expect shortest_gap() >= 100ms and Peers.arrivals[12] - Peers.arrivals[11] >= 10m
  })
}

// Each of f1 to f9 holds its own digit, and its manifest gets a 500.
fn with_nine_stuck_files(story: fn()) {
  with_files([], () => {
    for digit in 1..=9 {
      write_file("data/f{digit}", "{digit}")
      Peers.manifest_mishaps["f{digit}"] = FakeResponse { status: 500 }
    }

    story()
  })
}

test "a manifest that's saved starts the count of stuck ones again" {
  with_nine_stuck_files(() => {
    _ = Peers.manifest_mishaps.swap_remove("f5")
    since = checkpoint()
    run = run_patiently(backup_words())
    expect run.exit_code == 1 and Peers.files.keys() == ["f5"]
    expect run.stdout.ends_with("Backed up 1 file: 9 bytes sent, 0 skipped\n")

    expect names_not("backed up", run) == ["f1", "f2", "f3", "f4", "f6", "f7", "f8", "f9"]
    for name in names_not("backed up", run) {
      expect since.outgoing_calls("POST /manifests").count(call => call.contains("\"{name}\""))
        == 10
    }
  })
}

test "a manifest that's refused neither counts as stuck nor starts the count again" {
  with_nine_stuck_files(() => {
    Peers.manifest_mishaps["f3"] = FakeResponse { status: each(400, 409) }
    run = run_patiently(backup_words())
    expect run.exit_code == 3 and run.stdout == "Backed up 0 files: 6 bytes sent, 0 skipped\n"
    expect names_not("backed up", run) == ["f1", "f2", "f3", "f4", "f5", "f6"]

    // Six queries and uploads, one refusal, and ten tries of each of the others.
    expect Peers.arrivals.size == 6 + 6 + 1 + 50
  })
}

test "a dead server stops a run with no chunks to send at its fifth file, even if that's the last" {
  (files, exit_code) = each((4, 1), (5, 3), (6, 3))
  with_files([], () => {
    for at in 0..files { write_file("data/f{at}", "1") }
    expect back_up().exit_code == 0

    set_peer("vault", each(:down, :stall, :drop))
    run = run_patiently(backup_words())
    expect run.exit_code == exit_code and names_not("backed up", run).size == min(files, 5)
    expect run.stderr.ends_with("stopped early: 5 manifests in a row didn't get through\n")
      == (exit_code == 3)
  })
}

// What becomes of a file: whether it's stuck, and how often its manifest is posted.
table Fate     | is_stuck: Bool | posts: Int {
  saved        | false          | 1
  refused      | false          | 1
  unreadable   | false          | 0
  server_error | true           | 10
  busy         | true           | 10
  link_breaks  | true           | 10
  sign_in_page | true           | 10
}

fn Fate.arrange(self, name: Str) {
  write_file("data/{name}", name)
  match self {
    :saved => {}
    :refused => Peers.manifest_mishaps[name] = FakeResponse { status: 422 }
    :unreadable => main_host().run_function(() => file_details.chmod("data/{name}", 0))
    :server_error => Peers.manifest_mishaps[name] = FakeResponse { status: 500 }
    :busy => Peers.manifest_mishaps[name] = FakeResponse { status: 429 }
    :link_breaks => Peers.manifest_mishaps[name] = FakeResponse { status: 0 }
    :sign_in_page => Peers.manifest_mishaps[name] = FakeResponse { body: "<html>Sign in</html>" }
  }
}

fn has_five_stuck_together(fates: [Fate]) -> Bool {
  fates.split_where(fate => fate == :saved).any(part => part.count(fate => fate.is_stuck) >= 5)
}

test "a file costs later ones nothing, unless it's the fifth stuck since one was saved" (
  fates: [Fate; 9],
) {
  with_files([], () => {
    for at, fate in fates { fate.arrange("f{at}") }
    since = checkpoint()
    run = run_patiently(backup_words())

    for at, fate in fates {
      name = "f{at}"
      is_reached = not has_five_stuck_together(fates[..at])
      posts = since.outgoing_calls("POST /manifests").count(call => call.contains("\"{name}\""))
      expect is_backed_up(name) == (is_reached and fate == :saved)
      expect run.stderr.contains("{name}: not backed up") == (is_reached and fate != :saved)
      expect posts == if is_reached { fate.posts } else { 0 }
    }

    is_complete = fates.all(fate => fate == :saved)
    expect run.exit_code
      == if has_five_stuck_together(fates) { 3 } else if is_complete { 0 } else { 1 }
  })
}
