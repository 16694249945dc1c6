// Restores from a server that's wrong, or fails.
import server/scenarios { FakeResponse, Peers, read_file, write_file }
import ./fake_server { Vault, expect_ten_tries, hash_of, plant, times_asked_for }
import ./machine { move, names_in, point_link }
import ./runs { Ending, is_restored, names_not, restore_into, with_backup, with_files }

with scenarios
with Peers = Vault {}

fn names_outside_out() -> List<Text> {
  names_in(".").filter(name => name.cut('/').0 is not "out" | "restores")
}

test "bad paths, a wrong chunk and a lost one cost only their own files" {
  with_files([("elsewhere/mine", "mine"), ("out/mine", "mine")], () => {
    for path in ["../evil", "/evil", "bad", "l/x", "lost"] { plant(path, path) }
    plant("ok", "two")
    point_link("out/l", "../elsewhere")
    Peers.chunks[hash_of("bad")] = copy "BAD".bytes
    _ = Peers.chunks.swap_remove(hash_of("lost"))

    outside = names_outside_out()
    run = restore_into("out")
    expect names_not("restored", run) == ["../evil", "/evil", "bad", "l/x", "lost"]
    expect times_asked_for("bad") == 10 and times_asked_for("lost") == 1
    expect run.exit_code == 1
    expect run.stdout.ends_with("Restored 1 file: 3 bytes fetched, 0 skipped\n")
    expect names_in("out") == ["l", "mine", "ok"] and is_restored("ok")
    expect names_outside_out() == outside and read_file("/evil") is none
  })
}

// What a hostile path is made of. Only bytes above 0x7F are escaped, so the escapes of a slash and
// of dots are ordinary characters, while `respelled` would be the same name as é.
table Part      | text: Str              | is_plain: Bool {
  plain         | "a"                    | true
  three_dots    | "..."                  | true
  empty         | ""                     | false
  dot           | "."                    | false
  two_dots      | ".."                   | false
  link          | "l"                    | false
  nul           | "a\u{0}"               | false
  respelled     | "\u{10FEC3}\u{10FEA9}" | false
  escaped_slash | "..\u{10FE2F}a"        | true
  escaped_dots  | "\u{10FE2E}\u{10FE2E}" | true
}

type Parts = List<Part> where 1 <= it.size <= 3

test "whatever the path, nothing is written outside the folder" (parts: Parts) {
  with_files([("elsewhere/a", "mine")], () => {
    if parts.find(:link) is some(at) and parts[..at].all(part => part.is_plain) {
      folder = "out" + parts[..at].map(part => "/{part.text}").join("")
      write_file("{folder}/mine", "mine")
      point_link("l", "/here/elsewhere")
      move("l", "{folder}/l")
    }

    plant(parts.map(part => part.text).join("/"), "theirs")
    outside = names_outside_out()
    run = restore_into("out")
    expect names_outside_out() == outside and read_file("elsewhere/a") == "mine"
    expect run.exit_code == if parts.all(part => part.is_plain) { 0 } else { 1 }
  })
}

test "a path through a work folder isn't restored, though a file may have such a name" {
  work = ".chunkup-unfinished-{hash_of("a")}"
  with_files([], () => {
    for path in ["{work}/draft", "a", "b/{work}"] { plant(path, path) }
    expect names_not("restored", restore_into("out")) == ["{work}/draft"]
    expect names_in("out") == ["a", "b", "b/{work}"]
  })
}

test "a list that fails, or any refusal but a file's 404, stops the run" {
  with_backup([("a", "1"), ("b", "2")], () => {
    // The requests are for two pages, and then a's manifest and its chunk.
    (request, status) = each((each(1, 2), 404), (each(1..=4), each(400, 401, 409, 413, 422)))
    Peers.arrivals.clear()
    Peers.mishaps[request] = FakeResponse { status }

    run = restore_into("out")
    expect run.exit_code == 3 and run.stdout == "Restored 0 files: 0 bytes fetched, 0 skipped\n"
    expect run.stderr.starts_with("chunkup: stopped early") and run.stderr.ends_with("{status}\n")
    expect Peers.arrivals.size == request and names_in("out").is_empty()
  })
}

test "a list that never advances is tried ten times, after a backup's waits" {
  with_files([], () => {
    for call in 1..=20 {
      Peers.mishaps[call] = FakeResponse { body: `{"paths": ["a"]}` }
    }

    expect restore_into("out").exit_code == 3
    expect_ten_tries(Peers.arrivals[1..])
  })
}

fn is_taken_for_dead(endings: [Ending]) -> Bool {
  endings
    .split_where(ending => ending.is_right)
    .any(part => part.count(ending => ending.is_stuck) >= 5)
}

fn expect_endings(endings: [Ending]) {
  with_files([], () => {
    for at, ending in endings { ending.arrange("f{at}") }
    run = restore_into("out")

    for at, ending in endings {
      name = "f{at}"
      is_reached = not is_taken_for_dead(endings[..at])
      expect run.stdout.contains("{name}: ") == (is_reached and ending.is_right)
      expect names_not("restored", run).has(name) == (is_reached and not ending.is_right)
      expect is_restored(name) == (run.stdout.contains("{name}: ") or ending == :already_right)
    }

    is_complete = endings.all(ending => ending.is_right)
    expect run.exit_code == if is_taken_for_dead(endings) { 3 } else if is_complete { 0 } else { 1 }
  })
}

test "only a file that ends up right starts the count of stuck ones again" {
  stuck: List<Ending> = [:server_error, :other_manifest, :wrong_chunk, :server_error]
  expect_endings(stuck + [each(Ending.all), :wrong_chunk, :restored])
}

test "each file is restored or named, unless five are stuck together" (endings: [Ending; 9]) {
  expect_endings(endings)
}
