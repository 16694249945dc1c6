// Restores each file that the server lists into a folder, and tells the user how it went.
import file_details
import io
import printf
import system
import ./assembler
import ./chunker { Average }
import ./downloader { Downloader }
import ./draft { Draft }
import ./keeper { Keeper, NotKept }
import ./manifest { Flaw, Hash, Manifest }
import ./spellings { Spellings }

// The server is taken for dead once this many files are stuck, with none restored between them.
const max_stuck_files = 5

pub data Request {
  address: Hash,
  journal: io.Stat,  // It may be in the folder, and in the backup too.
  only: Text?,       // A file or a folder, with no closing slash.
  may_replace: Bool,
  keeps_old: Bool,
  average: Average,  // The backup's, if the user knows it.
}

// In bytes.
pub data Totals { fetched: Size = 0, skipped: Size = 0 }

// What became of a file that was restored.
data Outcome { totals: Totals, kept_as: Text? }

pub data Report {
  files_restored: Size = 0,  // This includes those that were already right.
  has_left_out: Bool = false,
  totals: Totals = Totals {},
  stopped_by: LogLine? = none,
}

// Why a file is left out, though the server and the disk work.
table Obstacle  | message: LogLine {
  unsafe_path   | "its path isn't a plain one below the folder"
  reserved_path | "its path has a name that's kept for unfinished work"
  not_regular   | "something other than a regular file is there"
  differs       | "a different file is there, and only --replace replaces it"
  unreadable    | "the file that's there can't be read, and only --replace replaces it"
  own_journal   | "it's this run's journal, so use another --journal"
  name_clash    | "this disk takes its name for that of another file, so choose one with --only"
}

// What a run carries from one file to the next.
unique type Restorer {
  request: Request,
  client: Downloader,
  keeper: Keeper?,
  spellings: Spellings,                           // Of the paths that were asked for.
  restored: Map<(Int, Int), List<Text>> = Map(),  // The paths, by their file's device and inode.
}

// Goes on past a problem with one file, and stops at one that every file would meet.
pub fn run(folder: io.Folder, request: Request) -> Report {
  // A run reports no problem only if every file that was listed and asked for is in place.
  claim if result.is_complete() {
    after downloader.list_paths returned paths {
      every path in paths { is_dealt_with(path, request) }
    }
  }

  // That would also be true of a run that never looked.
  claim if result.is_complete() { downloader.list_paths returned _ }

  // Without --replace, nothing that's there loses its name.
  claim if not request.may_replace {
    io.Folder.rename never called and io.Folder.swap never called
  }

  // With --keep-old, nothing loses its name until it's been kept, apart from an earlier run's
  // draft.
  claim before io.Folder.rename(_, from, to) {
    not request.keeps_old or was_kept(to) or to == "{from}.finished"
  }

  claim before io.Folder.swap(_, _, to) { was_kept(to) }
  claim if not request.keeps_old { Keeper.replace never called }

  // It changes files only by way of `folder`, and no path or link can lead out of an `io.Folder`.
  claim never uses files except [
    files.read,
    io.Folder.make_folders,
    io.Folder.lock,
    io.Folder.open_appender,
    io.Appender.add,
    io.Appender.cut_to,
    io.Appender.sync,
    io.Folder.sync,
    io.Folder.remove_tree,
    Draft.publish,
    Draft.replace,
  ]

  paths = downloader.list_paths() catch problem {
    return Report { stopped_by: "can't list the files: {explain(problem)}" }
  }

  keeper = if request.keeps_old { Keeper.new(paths) } else { none }
  asked_for = Spellings.of(paths.filter(path => request.includes(path)))
  var restorer = Restorer { request, client: Downloader.new(), keeper, spellings: asked_for }
  var report = Report {}, stuck_files = 0
  for at, path in paths {
    invariant identical(restorer.request, request)
    invariant (restorer.keeper is not none) == request.keeps_old
    invariant if not report.has_left_out {
      every earlier in paths[..at] { is_dealt_with(earlier, request) }
    }

    if not request.includes(path) { continue }

    outcome = restorer.restore(folder, path) catch e {
      match e {
        Obstacle(obstacle) => report.leave_out(path, obstacle.message)
        Flaw(flaw) => report.leave_out(path, flaw.message)
        NotKept(not_kept) => report.leave_out(path, not_kept.message())
        io.Error(error) => report.leave_out(path, "{error.reason}")
        downloader.Problem(problem) => {
          if not is_only_about_file(problem) {
            return Report { ..report, stopped_by: explain(problem) }
          }

          report.leave_out(path, explain(problem))
          if problem is :stuck(_) { stuck_files += 1 }
        }
      }

      if stuck_files == max_stuck_files {
        return Report { ..report, stopped_by: "{stuck_files} files in a row didn't get through" }
      }

      continue
    }

    report.add(path, outcome)
    stuck_files = 0
  }

  // Any other work of this folder's was for a file that the server no longer lists.
  if report.is_complete() {
    not_asked_for = paths.filter(path => not request.includes(path))
    draft.discard_below(folder, request.only else "", request.address, not_asked_for) catch error {
      warn_of_leftover(error)
    }
  }

  report
}

spec fn is_dealt_with(path: Str, request: Request) -> Bool {
  not request.includes(path) or is_in_place(path)
}

spec fn is_in_place(path: Str) -> Bool {
  was_written(path)
    or any Manifest.matches(listed, file) returned true {
      listed.path == path and was_opened_at(path, file.name)
    }
}

spec fn was_opened_at(path: Str, name: Str) -> Bool {
  any io.Folder.open(_, opened_at) returned file { opened_at == path and file.name == name }
}

spec fn was_written(path: Str) -> Bool {
  (any Draft.publish(_, _, listed) returned _ { listed.path == path })
    or (any Draft.replace(_, _, listed) returned _ { listed.path == path })
}

spec fn was_kept(path: Str) -> Bool { Keeper.keep(path: path) returned _ }

fn Request.includes(self, path: Str) -> Bool {
  claim result == (@only is not some(only) or path == only or path.starts_with("{only}/"))

  only = @only else return true
  path.strip_prefix(only) is some(rest) and (rest.is_empty() or rest.starts_with("/"))
}

fn Restorer.restore(edit self, folder: io.Folder, path: Str) -> Outcome {
  claim if succeeds { is_in_place(path) }
  claim if not (old @request).may_replace {
    io.Folder.rename never called and io.Folder.swap never called
  }

  claim identical(@request, old @request)

  check_path(path)
  listed = downloader.get_manifest(path).check()

  var outcome = Outcome { totals: Totals { skipped: listed.size }, kept_as: none }
  existing = open_existing(folder, path)
  compared = existing.map(file => file.stat())
  if existing is not some(file) or @must_replace(file, folder, listed) {
    outcome = @write(folder, listed, existing, compared) catch e {
      is_disk_full =
        e is io.Error(io.Error { reason: :full, .. }) | NotKept(NotKept { reason: :full })
      give_up(folder, listed, @request.address, is_disk_full)
      fail e
    }
  }

  draft.discard(folder, path) catch error { warn_of_leftover(error) }
  stat = folder.stat(path) else fail folder.error(path, :missing)
  @restored.get_or_insert((stat.device, stat.inode), []).push(path)
  outcome
}

// An `io.Folder` refuses to leave itself whatever the path, but this saves asking the server.
fn check_path(path: Str) fails Obstacle {
  // An escape that no backup sends could be a second spelling of another file's name.
  if system.encode_file_name(path) is none { fail Obstacle.unsafe_path }

  parts = path.split('/').list()
  for at, part in parts {
    if part is "" | "." | ".." { fail Obstacle.unsafe_path }
    if at < parts.size - 1 and draft.is_work_path(spellings.key(part)) {
      fail Obstacle.reserved_path
    }
  }
}

fn open_existing(folder: io.Folder, path: Str) -> io.File? {
  stat = try folder.stat(path)
  if stat.kind is not :file { fail Obstacle.not_regular }
  folder.open(path)
}

// Returns none if the file is right.
fn find_fault(file: io.File, listed: Manifest) -> Obstacle? {
  is_right = listed.matches(file) catch io.Error { reason: :other, .. } { return :unreadable }
  if is_right { none } else { :differs }
}

// Returns false if the file is right. Fails if it isn't, but has to stay.
fn Restorer.must_replace(self, file: io.File, folder: io.Folder, listed: Manifest) -> Bool {
  fault = find_fault(file, listed) else return false
  if file.stat().is_same_file(@request.journal) { fail Obstacle.own_journal }

  if @was_restored(file, folder, listed.path) { fail Obstacle.name_clash }
  if not @request.may_replace { fail fault }
  for other in @spellings.others(folder, listed.path) {
    if is_right_for(other, file) { fail Obstacle.name_clash }
  }

  // The name is chosen after the download, which would be wasted if there's none to be had.
  if @keeper is some(keeper) { _ = keeper.free_name(folder, listed.path) }
  true
}

// Where case is ignored, two paths can be one name. Hard links are two names, and can be parted.
fn Restorer.was_restored(self, file: io.File, folder: io.Folder, path: Str) -> Bool {
  found = file_details.metadata_of(file)
  paths = @restored.get((found.device, found.inode)) else return false
  found.links == 1 or @spellings.others(folder, path).any(other => paths.has(other))
}

// Fails if the server doesn't say, since the file may be right.
fn is_right_for(path: Str, file: io.File) -> Bool {
  sent = downloader.get_manifest(path) catch :refused(:rejected(404)) { return false }
  listed = sent.check() catch _ { return false }  // No file matches a flawed manifest.

  // A read error may pass, so the file gets a second reading before another backup takes its place.
  fault = find_fault(file, listed)
  fault is none or (fault is some(:unreadable) and find_fault(file, listed) is none)
}

// `compared` describes the existing file as it was when it was found to need replacing.
fn Restorer.write(
  edit self,
  folder: io.Folder,
  listed: Manifest,
  take existing: io.File?,
  compared: io.Stat?,
) -> Outcome {
  claim if succeeds { is_in_place(listed.path) }

  var unfinished = draft.open(folder, listed, @request.address)
  var sources = unfinished.open_others()
  is_new = existing is none
  if take existing is some(file) { sources.push(file) }

  fetched = assembler.fill(edit unfinished, listed, sources, @request.average, edit @client)
  totals = Totals { fetched, skipped: listed.size - fetched }
  if not is_new {
    // The user may have put it right during the download.
    if folder.stat(listed.path) != compared
        and open_existing(folder, listed.path) is some(saved)
        and not @must_replace(saved, folder, listed) {
      return Outcome { totals, kept_as: none }
    }

    return Outcome { totals, kept_as: unfinished.replace(folder, listed, @keeper) }
  }

  unfinished.publish(folder, listed)
  Outcome { totals, kept_as: none }
}

// A draft is kept for the next run, unless it would leave no room for the other files.
fn give_up(folder: io.Folder, listed: Manifest, address: Hash, is_disk_full: Bool) {
  {
    if is_disk_full {
      draft.discard_own(folder, listed, address)
    } else {
      draft.discard_if_empty(folder, listed.path)
    }
  } catch error {
    warn_of_leftover(error)
  }
}

fn is_only_about_file(problem: downloader.Problem) -> Bool {
  problem is :stuck(_) | :refused(:rejected(404))
}

fn explain(problem: downloader.Problem) -> LogLine { system.unquoted_line(problem.reason()) }

pub fn Report.is_complete(self) -> Bool {
  @stopped_by is none and not @has_left_out and @files_restored > 0
}

fn Report.add(edit self, path: Str, outcome: Outcome) {
  @files_restored += 1
  @totals.fetched += outcome.totals.fetched
  @totals.skipped += outcome.totals.skipped

  var line = "{path}: {describe_totals(outcome.totals)}"
  if outcome.kept_as is some(name) { line.add(", old file kept as {name}") }
  Console.print(printf.replace_control_chars(line))
}

fn Report.leave_out(edit self, path: Str, reason: LogLine) {
  @has_left_out = true
  Log.line("chunkup: {path}: not restored: {reason}")
}

fn warn_of_leftover(error: io.Error) { Log.line("chunkup: unfinished work may be left: {error}") }

pub fn Report.summary(self) -> Text {
  "Restored {@files_restored.with_noun("file", "files")}: {describe_totals(@totals)}"
}

fn describe_totals(totals: Totals) -> Text {
  unit = if totals.fetched == 1 { "byte" } else { "bytes" }
  "{totals.fetched.with_commas()} {unit} fetched, {totals.skipped.with_commas()} skipped"
}
