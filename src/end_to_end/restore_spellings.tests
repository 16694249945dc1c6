// Restores onto a disk that takes several spellings for one name.
import file_details
import io
import server/scenarios {
  Behavior, FakeResponse, Peers, main_host, run_command, set_peer_behavior, start_command, wait,
  wait_for, write_file,
}
import ./fake_server { Vault, hash_of, plant }
import ./machine { ignore_case, names_in, save_anew, text_of }
import ./runs {
  Ending, is_restored, keeping, names_not, restore_into, restore_words, with_backup, with_files,
}

with scenarios
with Peers = Vault {}

test "--replace doesn't undo one file with another, on a disk that ignores case" {
  with_backup([("A", "one"), ("a", "two")], () => {
    ignore_case()
    for _ in 0..2 {
      run = restore_into("out --replace")
      expect run.exit_code == 1 and names_not("restored", run) == ["a"] and is_restored("A")
    }
  })
}

// The user renamed and edited a file, and out has one file for both.
fn with_two_spellings(name: Str, contents: Str, story: fn()) {
  is_linked = each(false, true)
  with_backup([("A", "old"), ("a", "new")], () => {
    ignore_case()
    write_file("out/{name}", contents)
    if is_linked {
      main_host().run_function(() => file_details.make_hard_link("out/{name}", "linked"))
    }

    story()
  })
}

test "a file that's right for a later spelling isn't replaced for an earlier one" {
  with_two_spellings("a", "new", () => {
    run = restore_into(each("out --replace", keeping))
    expect run.exit_code == 1 and names_not("restored", run) == ["A"]
    expect run.stdout
      == "a: 0 bytes fetched, 3 skipped\nRestored 1 file: 0 bytes fetched, 3 skipped\n"
    expect names_in("out") == ["a"] and text_of("a") == "new"
  })
}

test "a file that's right for an earlier spelling stays, unless --only chooses the later one" {
  with_two_spellings("A", "old", () => {
    run = restore_into("out --replace")
    expect run.exit_code == 1 and names_not("restored", run) == ["a"]
    expect run.stdout
      == "A: 0 bytes fetched, 3 skipped\nRestored 1 file: 0 bytes fetched, 3 skipped\n"
    expect text_of("A") == "old"

    expect restore_into("out --replace --only a").exit_code == 0 and text_of("A") == "new"
  })
}

const clash_of_a = """
  chunkup: a: not restored: this disk takes its name for that of another file, so choose one with --only
  chunkup: the restore is incomplete

  """

test "without --replace, a later spelling is reported as a clash, and not as a different file" {
  with_two_spellings("A", "old", () => {
    run = restore_into("out")
    expect run.exit_code == 1 and run.stderr == clash_of_a and text_of("A") == "old"
  })
}

test "a file that was reported as restored stays, even if the server then loses its manifest" {
  with_two_spellings("A", "old", () => {
    first_line = "A: 0 bytes fetched, 3 skipped\n"
    process = start_command(restore_words("out --replace --rate 6"))
    wait_for(10m, () => process.stdout() == first_line)
    Peers.manifest_mishaps["A"] = FakeResponse { status: 404 }

    expect process.wait_for_exit(10m) == 1 and process.stderr() == clash_of_a
    expect process.stdout() == first_line + "Restored 1 file: 0 bytes fetched, 3 skipped\n"
    expect text_of("A") == "old"
  })
}

test "a file that's right for no spelling is restored for the first" {
  with_two_spellings("a", "mine", () => {
    run = restore_into("out --replace")
    expect run.exit_code == 1 and names_not("restored", run) == ["a"]
    expect run.stdout.ends_with("Restored 1 file: 3 bytes fetched, 0 skipped\n")
    expect text_of("a") == "old"
  })
}

test "a file isn't replaced while the server doesn't say whether it's right for another spelling" {
  (ending, left) = each(
    (each(Ending.server_error, Ending.other_manifest), "a"),
    (each(Ending.no_manifest, Ending.flawed_manifest), "A"),
  )

  with_files([("out/a", "a")], () => {
    ignore_case()
    plant("A", "A")
    ending.arrange("a")
    expect restore_into("out --replace").exit_code == 1 and text_of("a") == left
  })
}

test "whatever fails, a file that's right for one spelling isn't replaced for another" {
  with_two_spellings("a", "new", () => {
    main_host().run_function(() => io.sync_tree("."))
    expect simulate(() => run_command(restore_words("out --replace"))).exit_code != 0
    expect text_of("a") == "new"
  })
}

test "a file that the user puts right during its download isn't replaced" {
  (saved, restored) = each(("old", "A"), ("new", "a"))
  with_two_spellings("a", "mine", () => {
    set_peer_behavior("vault", Behavior { path: "/chunks/get", response: :slow(10s) })
    process = start_command(restore_words(keeping))
    wait(5s)
    save_anew("out/a", saved)

    expect process.wait_for_exit(1m) == 1 and process.stdout().starts_with("{restored}: ")
    expect text_of("a") == saved and not names_in("out").has("A.old")
  })
}

test "a file isn't restored into another spelling of a work folder, which would then be removed" {
  work = ".chunkup-unfinished-{hash_of("a")}"
  path = each(work.upper_ascii(), work.replace(".c", ".C")) + "/b"
  with_files([], () => {
    ignore_case()
    for listed in [path, "a"] { plant(listed, listed) }
    run = restore_into("out")
    expect run.exit_code == 1 and names_not("restored", run) == [path] and names_in("out") == ["a"]
  })
}

// Paths in byte order, and the name that each has where case and the encoding of accents are
// ignored.
table Alias    | path: Str  | folded: Str {
  upper_a      | "A"        | "a"
  upper_b      | "B"        | "b"
  upper_folder | "D/a"      | "d/a"
  lower_a      | "a"        | "a"
  lower_b      | "b"        | "b"
  upper_file   | "d/A"      | "d/a"
  lower_both   | "d/a"      | "d/a"
  split_accent | "e\u{301}" | "é"
  upper_accent | "É"        | "é"
}

fn Alias.name_where(self, ignores_case: Bool) -> Text {
  if ignores_case { @folded } else { @path }
}

type Version = one | two | three

// What the server has for a path, and what the user wrote to it. Linked files are all one file.
data Plan { backup: Version?, on_disk: Version?, is_linked: Bool }

// Returns what each name holds.
fn arrange_aliases(plans: [Plan], ignores_case: Bool) -> Map<Text, Text> {
  var contents = Map<Text, Text>()
  write_file("linked", "two")
  for at, alias in Alias.all {
    plan = plans[at]
    if plan.backup is some(version) { plant(alias.path, version.name) }
    written = plan.on_disk else continue
    name = alias.name_where(ignores_case)
    if contents.has(name) { continue }

    contents[name] = if plan.is_linked { "two" } else { written.name }
    write_file("out/{alias.path}", written.name)
    if plan.is_linked {
      main_host().run_function(() => {
        here = io.Folder.open_to_edit(".")
        here.remove("out/{alias.path}")
        file_details.make_hard_link_in(here, "linked", "out/{alias.path}")
      })
    }
  }

  contents
}

test "each name keeps a backup that it had, or gets its first, and the report is true" (
  plans: [Plan; 9],
  ignores_case: Bool,
  keeps_old: Bool,
) {
  with_files([], () => {
    if ignores_case { ignore_case() }
    before = arrange_aliases(plans, ignores_case)
    run = restore_into(if keeps_old { keeping } else { "out --replace" })

    listed = Alias.all.filter(alias => Peers.files.has(alias.path))
    for alias in listed {
      name = alias.name_where(ignores_case)
      backups = listed
        .filter(other => other.name_where(ignores_case) == name)
        .map(other => Peers.files[other.path].utf8_lossy())
      right = if before.get(name) is some(had) and backups.has(had) { had } else { backups[0] }
      expect text_of(alias.path) == right

      is_right = Peers.files[alias.path] == right.bytes
      expect run.stdout.lines().any(line => line.starts_with("{alias.path}: ")) == is_right
      expect names_not("restored", run).has(alias.path) == not is_right
    }

    is_complete = not listed.is_empty() and names_not("restored", run).is_empty()
    expect run.exit_code == if is_complete { 0 } else { 1 }
  })
}
