// A backup keeps to the server's request rate.
import server/scenarios {
  Behavior, FakeResponse, Peers, checkpoint, set_peer, set_peer_behavior, start_command, wait,
}
import ../sample_data { noise }
import ./fake_server { Vault, shortest_gap }
import ./runs { back_up, backup_words, is_backed_up, with_files, with_variables }

with scenarios
with Peers = Vault {}

test "requests keep to the rate, even from one run to the next" {
  with_files([("data/a", noise(1, 9000)), ("data/b", "1")], () => {
    expect back_up("--rate 6").exit_code == 0 and back_up("--rate 6").exit_code == 0
    expect 10s <= shortest_gap() < 11s
  })
}

test "the rate is 600 a minute unless it's given, with a token or without" {
  variables: [Str] = ["HOME=home", each("OTHER=1", "CHUNKUP_TOKEN=placeholder-token")]
  with_variables(variables, [("data/a", "1")], () => {
    (options, interval) = each(("", 100ms), ("--rate 1", 1m))
    expect back_up(options).exit_code == 0
    expect interval <= shortest_gap() < interval * 6 / 5
  })
}

// At this rate, the waits before a retry are too short to keep to it by themselves.
test "the requests that follow a failure keep to the rate" {
  with_files([("data/a", "1")], () => {
    request = each(1..=3)  // The query, the upload or the manifest.
    mishap = each(
      FakeResponse { status: 0 },  // The connection breaks.
      FakeResponse { status: 429, headers: [("retry-after", "1")] },
      FakeResponse { status: 500 },
      FakeResponse { body: "<html>Sign in</html>" },
    )

    Peers.mishaps = Map.of_pairs([(request, mishap), (request + 1, mishap)])
    expect back_up("--rate 6").exit_code == 0 and is_backed_up("a")
    expect Peers.arrivals.size >= 5 and 10s <= shortest_gap() < 12s
  })
}

test "a refusal that's met by a smaller batch, the next file or a new run keeps to the rate" {
  with_files([("data/a", noise(1, 1000)), ("data/b", "1")], () => {
    (request, status, exit_code) = each((2, 413, 0), (3, 422, 1), (1, 401, 3))
    Peers.mishaps[request] = FakeResponse { status }
    expect back_up("--rate 6").exit_code == exit_code and back_up("--rate 6").exit_code == 0
    expect 10s <= shortest_gap() < 12s
  })
}

test "a request that's held up on its way doesn't arrive just before the next" {
  with_files([("data/a", "1")], () => {
    set_peer_behavior("vault", Behavior {
      path: each("/chunks/query", "/manifests"),
      response: :slow(each(9s, 30s)),
    })

    expect back_up("--rate 6").exit_code == 0 and back_up("--rate 6").exit_code == 0
    expect shortest_gap() >= 10s
  })
}

test "a request that's held up and then gets no reply doesn't arrive just before its retry" {
  with_files([("data/a", "1")], () => {
    set_peer("vault", :slow(9s))
    Peers.mishaps[1] = FakeResponse { status: 0 }
    process = start_command(backup_words("--rate 6"))
    wait(15s)  // The first request is on its way.
    set_peer("vault", :ok)
    expect process.wait_for_exit(2m) == 0 and shortest_gap() >= 10s
  })
}

test "a server that asks for a wait gets it" {
  with_files([("data/a", "1")], () => {
    status = each(429, 503)
    set_peer_behavior("vault", Behavior {
      response: :status(status),
      headers: [("retry-after", "600")],
    })

    since = checkpoint()
    process = start_command(backup_words())
    wait(599s)
    expect since.outgoing_calls("POST").size == 1

    set_peer_behavior("vault", Behavior {})
    expect process.wait_for_exit(1m) == 0 and is_backed_up("a")
  })
}
