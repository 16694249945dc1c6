// chunkup FOLDER --server URL
// chunkup --restore FOLDER --server URL
//
// Reads the settings, opens the journal and connects a backup or a restore to the real server.
import cli
import error
import io
import settings
import system
import tasks
import unix { FileInfo }
import web
import ./backup
import ./backup_server { RestoreApi, HttpServer, Rate, BackupApi }
import ./chunker { Average }
import ./journal { Journal }
import ./manifest { Hash }
import ./report { Report }
import ./restore
import ./uploader { Uploader }

// Backs up a folder, sending only the chunks that the server lacks, or restores one. If
// CHUNKUP_TOKEN is set, it's sent as a bearer token.
data Options {
  folder: cli.File?,
  server: cli.Setting,            // the backup server's address
  journal: cli.File?,             // the folder for journals, in place of ~/.local/state/chunkup
  rate: Rate = 600,               // the most requests in a minute
  chunk_size: Average = 262_144,  // the average size of a chunk
  moved: Bool,                    // this folder replaces the one that was backed up to this address
  restore: cli.File?,             // restore the address's files into this folder
  only: Text?,                    // restore just this file, or all that's under this folder
  replace: Bool,                  // restore a file even if a different one is there
  keep_old: Bool,                 // keep each file that's replaced, under its name plus .old
}
  where (folder is none) != (restore is none), "give one of FOLDER and --restore FOLDER",
    restore is none or not moved, "--moved can't be used with --restore",
    restore is not none or only is none, "--only needs --restore",
    restore is not none or not replace, "--replace needs --restore",
    replace or not keep_old, "--keep-old needs --replace"

Options is cli.Cli {
  folder as "FOLDER",
  server as "--server URL",
  journal as "--journal DIR",
  chunk_size as "--chunk-size BYTES",
  restore as "--restore FOLDER",
  only as "--only PATH"
}

// Nothing else can upload or add to the journal, so `back_up`'s claims cover every call.
claim never uses BackupApi except [Uploader.back_up]
claim never uses Journal.record except [Uploader.back_up]

// Every request is one of these ports' calls, and so waits for its turn.
claim never uses network except [BackupApi, RestoreApi]

// A backup is only of the folder that the journal has, if it has one, unless the user gave --moved.
claim before backup.run(folder, path, _, journal) {
  (any FileInfo.real_path_of(handle) returned :ok(found) {
    handle == folder.handle and found == path
  })
    and (journal.folder is none
      or journal.folder == path
      or any cli.read<Options> returned options { options.moved })
}

// Nothing else can back a file up or change the journal's folder.
claim never uses Uploader.back_up except [backup.run]
claim never uses Journal.remember except [backup.run]

// A restore's --only, --replace and --keep-old are those of the command line.
claim before restore.run(_, request) {
  any cli.read<Options> returned options {
    request.may_replace == options.replace
      and request.keeps_old == options.keep_old
      and match (request.only, options.only) {
        (some(only), some(typed)) => typed == only or typed == "{only}/"
        (only, _) => only is none and options.only is none
      }
  }
}

fn configured_server(options: Options) -> HttpServer {
  url = settings.parse_url(options.server.setting())
    else fail error.other("--server has to be an http or https address")
  if not settings.has("CHUNKUP_TOKEN") { return HttpServer.new(url, none, options.rate) }

  auth = web.bearer_from_env("CHUNKUP_TOKEN", url) catch _ {
    fail error.other("CHUNKUP_TOKEN has to be just the token, and needs an https server")
  }

  HttpServer.new(url, auth, options.rate)
}

fn journal_folder(options: Options) -> Path {
  if options.journal is some(named) { return named.path() }
  settings.path("XDG_STATE_HOME/chunkup")
    else settings.path("HOME/.local/state/chunkup")
    else fail error.other("HOME isn't set, so name a folder with --journal")
}

fn address_id(address: Str) -> Hash { Hash.of(address.trim_suffix("/")) }

// Each server has its own journal, since what one has confirmed says nothing about another.
fn open_journal(folder: Path, address: Str) -> Journal {
  io.make_private_folders(folder)
  name = address_id(address).text()
  journal.open("{folder}/{name}.journal") catch io.Error { reason: :busy, .. } {
    fail error.other("another run is using this server")
  }
}

// This asks about the open folder, since a link on the way to it may lead elsewhere by now.
fn real_path(folder: io.Folder) -> Text {
  match FileInfo.real_path_of(folder.handle) {
    :ok(path) => path
    :failed(reason) => fail error.other("can't find the absolute path of {folder.name}: {reason}")
  }
}

// The run before this one may have made a request just now.
fn wait_for_turn(rate: Rate) { _ = tasks.sleep(backup_server.request_interval(rate)) }

fn run_backup(options: Options, source: Path) -> Report {
  server = configured_server(options)
  folder = io.Folder.open_to_read(source)
  journal = open_journal(journal_folder(options), options.server.text())

  path = real_path(folder)
  if journal.folder is some(remembered) and remembered != path and not options.moved {
    advice: LogLine = "use another address, or --moved if this folder replaces that one"
    fail error.other(
      "this address has the backup of {system.unquoted_line(remembered)}, so {advice}"
    )
  }

  wait_for_turn(options.rate)
  with BackupApi = take server { backup.run(folder, path, options.chunk_size, journal) }
}

fn run_restore(options: Options, destination: Path) -> Report {
  server = configured_server(options)

  // It's held for its lock, which keeps two runs from adding up to more than the server's rate.
  journal = open_journal(journal_folder(options), options.server.text())

  // A folder that's already there may be open to others, which is up to the user.
  if not io.exists(destination) { io.make_private_folders(destination) }
  folder = io.Folder.open_to_edit(destination)

  request = restore.Request {
    address: address_id(options.server.text()),
    journal: journal.stat(),
    only: options.only.map(path => copy path.trim_suffix("/")),
    may_replace: options.replace,
    keeps_old: options.keep_old,
    average: options.chunk_size,
  }

  wait_for_turn(options.rate)
  with RestoreApi = take server { restore.run(folder, request) }
}

// Fails only if the run can't begin.
fn run(options: Options) -> Report {
  if options.restore is some(destination) { return run_restore(options, destination.path()) }

  source = options.folder else panic("the options have one folder or the other")
  run_backup(options, source.path())
}

pub fn main() -> u8 {
  // If the command line asks for a backup or a restore, it exits with 0 just when that's complete.
  claim cli.read<Options> failed
    or (result == 0)
      == ((any backup.run returned report { report.is_complete() })
        or (any restore.run returned report { report.is_complete() }))

  // A run that can't begin doesn't replace the journal's folder.
  claim if result == 2 { Journal.remember never returned _ }

  options = cli.read<Options>("chunkup") catch e { return cli.report(e) }
  report = run(options) catch e { return io.report(2, "chunkup: {e}") }
  report.finish()
}
