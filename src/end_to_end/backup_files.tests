// What a backup saves, passes over and leaves out on a good link.
import file_details
import io
import server/scenarios {
  CommandResult, Peers, checkpoint, main_host, peer_address, run_command, write_file,
}
import ../sample_data { noise }
import ./fake_server { Vault }
import ./machine { make_lookup_fail, point_link }
import ./runs { back_up, is_backed_up, with_files, with_variables }

with scenarios
with Peers = Vault {}

test "every file is backed up, and a second run sends nothing" {
  large = noise(1, 9000)
  with_files([("data/a", large), ("data/sub/copy", large), ("data/sub/empty", "")], () => {
    expect back_up() == CommandResult {
      stdout: """
        a: 9,000 bytes sent, 0 skipped
        sub/copy: 0 bytes sent, 9,000 skipped
        sub/empty: 0 bytes sent, 0 skipped
        Backed up 3 files: 9,000 bytes sent, 9,000 skipped

        """,
    }

    expect ["a", "sub/copy", "sub/empty"].all(name => is_backed_up(name))
    expect back_up().stdout.ends_with("Backed up 3 files: 0 bytes sent, 18,000 skipped\n")
  })
}

test "an insertion sends only the chunks near it" {
  original = noise(1, 9000)
  with_files([("data/a", original)], () => {
    expect back_up().exit_code == 0

    // This lands in a chunk of 516 bytes.
    write_file("data/a", concat([original[..4000], "new", original[4000..]]))
    expect back_up().stdout.starts_with("a: 519 bytes sent, 8,484 skipped\n") and is_backed_up("a")
  })
}

test "what can't be read is reported, and the rest is backed up" {
  with_files([("data/a", "1"), ("data/b/c", "2"), ("data/d", "3")], () => {
    main_host().run_function(() => {
      file_details.chmod("data/a", 0)
      file_details.chmod("data/b", 0)
    })

    expect back_up() == CommandResult {
      exit_code: 1,
      stdout: "d: 1 byte sent, 0 skipped\nBacked up 1 file: 1 byte sent, 0 skipped\n",
      stderr: """
        chunkup: b: not backed up: access is denied
        chunkup: a: not backed up: access is denied
        chunkup: the backup is incomplete

        """,
    }

    expect Peers.files.keys() == ["d"]
  })
}

test "a folder that can't be listed is enough to make the backup incomplete" {
  with_files([("data/a/b", "1"), ("data/c", "2")], () => {
    main_host().run_function(() => file_details.chmod("data/a", 0))
    expect back_up().exit_code == 1 and Peers.files.keys() == ["c"]
  })
}

test "a name that can't be looked up doesn't keep the files beside it from being backed up" {
  with_files([("data/a", "1"), ("data/bad", "2"), ("data/c", "3")], () => {
    make_lookup_fail("data/bad")
    run = back_up()
    expect run.stderr
      == "chunkup: bad: not backed up: access is denied\nchunkup: the backup is incomplete\n"
    expect run.exit_code == 1 and Peers.files.keys() == ["a", "c"]
  })
}

test "every file is found, even if it's hidden, deep or oddly named" {
  names: List<Text> = [".a", ".git/b", "c/".repeat(40) + "d", "e\\ \"%2f\" é", "f\ng"]
  with_files([], () => {
    for name in names { write_file("data/{name}", name) }
    run = back_up()
    expect run.exit_code == 0 and names.all(name => is_backed_up(name))
    expect run.stdout.lines().size == names.size + 1  // A name can't add a line to the report.
  })
}

test "a link is passed over, and never followed" {
  with_files([("data/a", "1"), ("private", "2")], () => {
    main_host().run_function(() => file_details.make_symlink("../private", "data/link"))
    run = back_up()
    expect run.exit_code == 0 and run.stderr.contains("link: passed over")
    expect Peers.files.keys() == ["a"]
  })
}

test "a restore's work folder is passed over, and nothing else with a name like it" {
  work = ".chunkup-unfinished-{"0".repeat(64)}"
  kept: List<Text> = [".chunkup-unfinished-0/a", "b/{work}", "c{work}/d"]
  with_files([("data/{work}/draft", "1"), ("data/a/{work}/draft", "2")], () => {
    for name in kept { write_file("data/{name}", name) }
    run = back_up()
    expect run.exit_code == 0 and Peers.files.keys() == kept
    expect run.stderr.count("passed over, since it's a restore's unfinished work") == 2
  })
}

test "a backup that finds no regular file says so, and fails" {
  with_files([("elsewhere/a", "1")], () => {
    main_host().run_function(() => io.make_folders("data/empty"))
    is_linked = each(false, true)
    if is_linked { point_link("data/link", "../elsewhere") }

    warning = "chunkup: link: passed over, since it isn't a regular file\n"
    expect back_up() == CommandResult {
      exit_code: 1,
      stdout: "Backed up 0 files: 0 bytes sent, 0 skipped\n",
      stderr: (if is_linked { warning } else { "" }) + "chunkup: found nothing to back up\n",
    }

    write_file("data/a", "")
    expect back_up().exit_code == 0
  })
}

test "a file that can't be backed up isn't called nothing" {
  with_files([("data/b/c", "1")], () => {
    make_lookup_fail(each("data/b", "data/b/c"))
    run = back_up()
    expect run.exit_code == 1 and run.stderr.ends_with("chunkup: the backup is incomplete\n")
    expect not run.stderr.contains("nothing")
  })
}

test "a folder with only unfinished work has nothing to back up, but is remembered or refused" {
  work = ".chunkup-unfinished-{"0123456789abcdef".repeat(4)}"
  totals = "Backed up 0 files: 0 bytes sent, 0 skipped\n"
  with_files([("disk/{work}/part", "one"), ("other/sub/{work}/part", "two")], () => {
    for (arguments, exit_code, stdout, complaint) in [
      ("disk", 1, totals, "nothing"),
      ("other", 2, "", "--moved"),
      ("other --moved", 1, totals, "nothing"),
      ("disk", 2, "", "other"),
    ] {
      run = run_command("{arguments} --server http://127.0.0.1:1 --journal j")
      expect run.exit_code == exit_code and run.stdout == stdout and run.stderr.contains(complaint)
    }
  })
}

// ## Settings

test "a run that can't begin says why" {
  with_files([("data/a", "1")], () => {
    expect run_command("missing --server {peer_address("vault")}")
      == CommandResult { exit_code: 2, stderr: "chunkup: \"missing\": no such file or folder\n" }
    expect run_command("data --server vault") == CommandResult {
      exit_code: 2,
      stderr: "chunkup: --server has to be an http or https address\n",
    }

    expect back_up("--rate 0").exit_code == 2
  })
}

test "a chunk size of 255 is refused, and the largest size and rate are taken" {
  work = ".chunkup-unfinished-{"0123456789abcdef".repeat(4)}"
  totals = "Backed up 0 files: 0 bytes sent, 0 skipped\n"
  with_files([("photos/index.db", "one"), ("disk/{work}/part", "two")], () => {
    for (arguments, exit_code, stdout, complaint) in [
      ("photos --server http://127.0.0.1:1 --chunk-size 255", 2, "", "--chunk-size"),
      ("disk --server http://127.0.0.1:1 --chunk-size 16777216 --rate 60000", 1, totals, "nothing"),
      ("photos --server http://127.0.0.1:1/", 2, "", "--moved"),  // So that run did begin.
    ] {
      run = run_command("{arguments} --journal j")
      expect run.exit_code == exit_code and run.stdout == stdout and run.stderr.contains(complaint)
    }
  })
}

test "the token goes with every request, and isn't logged or sent in the clear" {
  variables: [Str] = ["HOME=home", "CHUNKUP_TOKEN=placeholder-token"]
  with_variables(variables, [("data/a", "1")], () => {
    since = checkpoint()
    expect back_up().exit_code == 0
    expect since.outgoing_calls("POST").map(call => call.header("authorization"))
      == List.filled(3, "Bearer placeholder-token")
    expect not since.was_logged("placeholder-token")
    expect run_command("data --server http://backup.example") == CommandResult {
      exit_code: 2,
      stderr: "chunkup: CHUNKUP_TOKEN has to be just the token, and needs an https server\n",
    }
  })
}
