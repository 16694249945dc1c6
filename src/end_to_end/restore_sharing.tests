// How a restore shares the journal, its folder and the link with other runs.
import tasks
import server/scenarios {
  Behavior, CommandResult, FakeResponse, Peers, checkpoint, peer_address, read_file, run_command,
  set_peer_behavior, start_command, wait,
}
import ../sample_data { noise }
import ./fake_server { Vault, plant, shortest_gap }
import ./machine { names_in }
import ./runs {
  back_up, backup_words, is_restored, journal_file, names_not, restore_into, restore_words,
  with_backup, with_four_files, with_variables,
}

with scenarios
with Peers = Vault {}

test "a restore leaves a journal's chunks and its folder, and works into any folder" {
  with_four_files(() => {
    before = read_file(journal_file())
    expect run_command("--restore out --server {peer_address("vault")}").exit_code == 0
    expect read_file(journal_file()) == before

    expect restore_into("out").exit_code == 0 and restore_into("part --only d/").exit_code == 0
    since = checkpoint()
    expect back_up("--journal restores").exit_code == 0
    expect since.outgoing_calls("POST /chunks/query").size == 3  // It knew none of the chunks.
  })
}

test "a restore can't run beside another run with its journal" {
  with_four_files(() => {
    restoring = restore_words("out")
    (first, second) = each(
      (restoring, each(restore_words("part"), backup_words("--journal restores"))),
      (backup_words("--journal restores"), restoring),
    )

    process = start_command("{first} --rate 1")
    wait(150s)
    expect run_command(second)
      == CommandResult { exit_code: 2, stderr: "chunkup: another run is using this server\n" }
    expect process.wait_for_exit(1h) == 0
  })
}

test "two restores into one folder, with two journals, spoil nothing" {
  with_backup([("a", noise(1, 6000))], () => {
    runs = simulate(only: [], () => tasks.map_index(2, at => {
      run_command("--restore out --server {peer_address("vault")} --journal j{at}")
    }))

    expect runs.any(run => run.exit_code == 0) and is_restored("a")
    expect runs.all(run => run.exit_code == 0 or names_not("restored", run) == ["a"])
    expect restore_into("out").exit_code == 0 and names_in("out") == ["a"]
  })
}

test "a restore keeps to the rate, after a backup and after failures" {
  with_backup([("a", "1")], () => {
    Peers.arrivals = copy Peers.arrivals.last_items(1)
    Peers.mishaps[each(2..=5)] = each(
      FakeResponse { status: 0 },
      FakeResponse { status: 429 },
      FakeResponse { status: 500 },
      FakeResponse { body: "<html>Sign in</html>" },
    )

    expect restore_into("out --rate 6").exit_code == 0 and is_restored("a")
    expect Peers.arrivals.size == 6 and 10s <= shortest_gap() < 11s
  })
}

test "a server that asks a restore for a wait gets it" {
  with_backup([("a", "1")], () => {
    Peers.arrivals.clear()
    Peers.mishaps[4] = FakeResponse { status: each(429, 503), headers: [("retry-after", "600")] }
    expect restore_into("out").exit_code == 0 and Peers.arrivals[4] - Peers.arrivals[3] >= 10m
  })
}

test "a download times out only after 2 minutes with no progress" {
  with_backup([("a", noise(1, 1000))], () => {
    (behavior, exit_code) = each(
      (Behavior { response: :slow(119s) }, 0),
      (Behavior { send_duration: 5m }, 0),
      (Behavior { response: :slow(121s) }, 1),
    )

    set_peer_behavior("vault", Behavior { ..behavior, path: "/chunks/get" })
    since = checkpoint()
    expect restore_into("out").exit_code == exit_code
    expect since.outgoing_calls("POST /chunks/get").size == if exit_code == 0 { 1 } else { 10 }
  })
}

test "the token goes with every request of a restore" {
  with_variables(["CHUNKUP_TOKEN=placeholder-token"], [], () => {
    plant("a", "1")
    since = checkpoint()
    expect restore_into("out").exit_code == 0
    expect since.outgoing_calls("POST").map(call => call.header("authorization"))
      == List.filled(4, "Bearer placeholder-token")
  })
}
