// Runs the real main against the fake server, on a simulated disk, network and clock. Unless a test
// says otherwise, a backup is of the folder data, and a restore is into the folder out.
import sim
import server/scenarios {
  CommandResult, FakeResponse, Peers, main_host, peer_address, read_file_bytes, run_command,
  set_peer, start_command, wait, wait_for, write_file,
}
import ../main
import ./fake_server { Vault, hash_of, plant }
import ./machine { remove_tree }

with scenarios
with Peers = Vault {}

pub fn with_variables(variables: [Str], files: [(Str, [u8])], story: fn()) {
  _ = peer_address("vault")
  scenarios.run(main.main, autostart: false, settings: variables, files: files, story)
}

pub fn with_files(files: [(Str, [u8])], story: fn()) { with_variables(["HOME=home"], files, story) }

// Backs up these files from the folder data, and then tells the story.
pub fn with_backup(files: [(Str, [u8])], story: fn()) {
  with_files([], () => {
    for (name, contents) in files { write_file("data/{name}", contents) }
    expect back_up().exit_code == 0
    story()
  })
}

pub fn with_four_files(story: fn()) {
  with_backup([("a.txt", "one"), ("d/b.txt", "three"), ("d/e", ""), ("dd", "four")], story)
}

// Removes the folder data, the journal and all that the server holds.
pub fn start_afresh() {
  remove_tree("data")
  remove_tree("home")
  Peers.chunks.clear()
  Peers.manifests.clear()
  Peers.files.clear()
}

// ## Running the command

pub fn backup_words(options: Str = "") -> Text {
  "data --server {peer_address("vault")} --chunk-size 256 {options}".trim()
}

pub fn back_up(options: Str = "") -> CommandResult { run_command(backup_words(options)) }

pub fn restore_words(arguments: Str) -> Text {
  "--restore {arguments} --server {peer_address("vault")} --journal restores"
}

pub fn restore_into(arguments: Str) -> CommandResult { run_patiently(restore_words(arguments)) }

// Unlike `run_command`, this waits for a run that spends hours trying again.
pub fn run_patiently(arguments: Str) -> CommandResult {
  process = start_command(arguments)
  exit_code = process.wait_for_exit(24h) else panic("the run doesn't end")
  CommandResult { exit_code, stdout: process.stdout(), stderr: process.stderr() }
}

pub const keeping = "out --replace --keep-old"

// ## What a run did

pub fn is_backed_up(name: Str) -> Bool {
  Peers.files.get(name) is some(contents) and read_file_bytes("data/{name}") == contents
}

pub fn is_restored(name: Str) -> Bool { read_file_bytes("out/{name}") == Peers.files[name] }

// The paths that a run reported as not "backed up", or as not "restored".
pub fn names_not(done: Str, run: CommandResult) -> List<Text> {
  run.stderr.lines()
    .filter(line => line.contains(": not {done}: "))
    .map(line => copy line.trim_prefix("chunkup: ").cut(':').0.trim_chars("\""))
}

pub fn journal_file() -> Text {
  "home/.local/state/chunkup/{hash_of(peer_address("vault"))}.journal"
}

// ## Disturbing a run

// Runs the command again and again, and calls `meddle` one file operation later each time, until
// that would come after the last. `prepare` comes before each run. `check` gets the run and what
// `meddle` returned, which is none for the final run, as that isn't disturbed.
pub fn meddle_at_each_file_operation<T: Owned>(
  arguments: Str,
  prepare: fn(),
  meddle: concurrent fn() -> T,
  check: fn(CommandResult, T?),
) {
  var operation = 1
  loop {
    prepare()
    (run, meddled) =
      sim.pause_at_file_operation(operation, 1m, () => run_command(arguments), _ => meddle())
    check(run, meddled)
    if meddled is none { break }
    operation += 1
  }

  expect operation > 1
}

// What becomes of a file in a restore.
pub table Ending  | is_right: Bool | is_stuck: Bool {
  restored        | true           | false
  already_right   | true           | false
  differs         | false          | false
  no_manifest     | false          | false
  no_chunk        | false          | false
  flawed_manifest | false          | false
  server_error    | false          | true
  other_manifest  | false          | true
  wrong_chunk     | false          | true
}

pub fn Ending.arrange(self, name: Str) {
  plant(name, name)
  match self {
    :restored => {}
    :already_right => write_file("out/{name}", name)
    :differs => write_file("out/{name}", "mine")
    :no_manifest => Peers.manifest_mishaps[name] = FakeResponse { status: 404 }
    :no_chunk => _ = Peers.chunks.swap_remove(hash_of(name))
    :flawed_manifest => Peers.manifests[name] = Peers.manifests[name].replace(":0,", ":-1,")
    :server_error => Peers.manifest_mishaps[name] = FakeResponse { status: 500 }
    :other_manifest => Peers.manifests[name] = Peers.manifests[name].replace(name, "other")
    :wrong_chunk => Peers.chunks[hash_of(name)] = copy "no".bytes
  }
}

pub type Interruption = kill | power_cut | outage

// Ends a restore once the server has had its third request for chunks, whose reply never arrives.
// Returns the hashes in the first two.
pub fn Interruption.cut_short(self, arguments: Str) -> List<Text> {
  Peers.downloads.clear()
  process = start_command(restore_words("{arguments} --rate 6"))
  wait_for(10m, () => Peers.downloads.size == 2)
  wait(1s)
  set_peer("vault", :stall)
  wait(15s)
  match self {
    :kill => main_host().kill()
    :power_cut => main_host().power_loss()
    :outage => expect process.wait_for_exit(1h) == 1
  }

  if self != :outage { main_host().start() }
  set_peer("vault", :ok)
  fetched = Peers.downloads[0] + Peers.downloads[1]
  Peers.downloads.clear()
  fetched
}
