// Restores each file that the server lists into a folder.
import io
import system
import ./assembler
import ./chunker { Average }
import ./cleanup
import ./downloader { Downloader }
import ./draft { Draft }
import ./judge { Judge, Obstacle, OldFile }
import ./keeper { Keeper, NotKept }
import ./manifest { Flaw, Hash, Manifest }
import ./report { Report, Totals }
import ./retry { GaveUp }
import ./spellings { Spellings }
import ./work_folder

pub data Request {
  address: Hash,
  journal: io.Stat,  // It may be in the folder, and in the backup too.
  only: Text?,       // A file or a folder, with no closing slash.
  may_replace: Bool,
  keeps_old: Bool,
  average: Average,  // The backup's, if the user knows it.
}

// What became of a file that was restored.
data Outcome { totals: Totals, kept_as: Text? = none }

table BadPath | message: LogLine {
  not_plain   | "its path isn't a plain one below the folder"
  reserved    | "its path has a name that's kept for unfinished work"
}

// What a run carries from one file to the next.
unique type Restorer { request: Request, client: Downloader, keeper: Keeper?, judge: Judge }

// Goes on past a problem with one file, and stops at one that every file would meet.
pub fn run(folder: io.Folder, request: Request) -> Report {
  // A run reports no problem only if every file that was listed and asked for is in place.
  claim if result.is_complete() {
    after downloader.list_paths returned paths {
      every path in paths { is_dealt_with(path, request) }
    }
  }

  // That would also be true of a run that never looked.
  claim if result.is_complete() { downloader.list_paths returned _ }

  // Without --replace, nothing that's there loses its name.
  claim if not request.may_replace {
    io.Folder.rename never called and io.Folder.swap never called
  }

  // With --keep-old, nothing loses its name until it's been kept, apart from an earlier run's
  // draft.
  claim before io.Folder.rename(_, from, to) {
    not request.keeps_old or was_kept(to) or to == "{from}.finished"
  }

  claim before io.Folder.swap(_, _, to) { was_kept(to) }
  claim if not request.keeps_old { Keeper.replace never called }

  // It changes files only by way of `folder`, and no path or link can lead out of an `io.Folder`.
  claim never uses files except [
    files.read,
    io.Folder.make_folders,
    io.Folder.lock,
    io.Folder.open_appender,
    io.Appender.add,
    io.Appender.cut_to,
    io.Appender.sync,
    io.Folder.sync,
    io.Folder.remove_tree,
    Draft.publish,
    Draft.replace,
  ]

  var report = Report.new(:restore)
  paths = downloader.list_paths() catch problem {
    report.stop("can't list the files: {explain(problem)}")
    return report
  }

  keeper = if request.keeps_old { Keeper.new(paths) } else { none }
  asked_for = Spellings.of(paths.filter(path => request.includes(path)))
  judge = Judge.new(asked_for, request.may_replace, keeper, request.journal)
  var restorer = Restorer { request, client: Downloader.new(), keeper, judge }
  for at, path in paths {
    invariant restorer.judge.may_replace == request.may_replace
    invariant (restorer.keeper is not none) == request.keeps_old
    invariant if not report.has_left_out {
      every earlier in paths[..at] { is_dealt_with(earlier, request) }
    }

    if not request.includes(path) { continue }

    outcome = restorer.restore(folder, path) catch e {
      match e {
        BadPath(bad_path) => report.leave_out(path, bad_path.message)
        Obstacle(obstacle) => report.leave_out(path, obstacle.message)
        Flaw(flaw) => report.leave_out(path, flaw.message)
        NotKept(not_kept) => report.leave_out(path, not_kept.message())
        io.Error(error) => report.leave_out(path, "{error.reason}")
        GaveUp(problem) => report_problem(edit report, path, problem)
      }

      if report.has_stopped() { return report }
      continue
    }

    report.add_file(path, outcome.totals, outcome.kept_as)
  }

  // Any other work of this folder's was for a file that the server no longer lists.
  if report.is_complete() {
    not_asked_for = paths.filter(path => not request.includes(path))
    below = request.only else ""
    cleanup.after_complete_run(folder, below, request.address, not_asked_for) catch error {
      warn_of_leftover(error)
    }
  }

  report
}

spec fn is_dealt_with(path: Str, request: Request) -> Bool {
  not request.includes(path) or is_in_place(path)
}

spec fn is_in_place(path: Str) -> Bool {
  was_written(path)
    or any Manifest.matches(listed, file) returned true {
      listed.path == path and was_opened_at(path, file.name)
    }
}

spec fn was_opened_at(path: Str, name: Str) -> Bool {
  any io.Folder.open(_, opened_at) returned file { opened_at == path and file.name == name }
}

spec fn was_written(path: Str) -> Bool {
  (any Draft.publish(_, _, listed) returned _ { listed.path == path })
    or (any Draft.replace(_, _, listed) returned _ { listed.path == path })
}

spec fn was_kept(path: Str) -> Bool { Keeper.keep(path: path) returned _ }

fn Request.includes(self, path: Str) -> Bool {
  claim result == (@only is not some(only) or path == only or path.starts_with("{only}/"))

  only = @only else return true
  path.strip_prefix(only) is some(rest) and (rest.is_empty() or rest.starts_with("/"))
}

fn Restorer.restore(edit self, folder: io.Folder, path: Str) -> Outcome {
  claim if succeeds { is_in_place(path) }
  claim if not (old @judge.may_replace) {
    io.Folder.rename never called and io.Folder.swap never called
  }

  claim identical(@request, old @request) and @judge.may_replace == old @judge.may_replace

  check_path(path)
  listed = downloader.get_manifest(path).check()

  outcome = match take @judge.examine(folder, listed) {
    :right => Outcome { totals: Totals { skipped: listed.size } }
    :must_stay(obstacle) => fail obstacle
    :missing => @write(folder, listed, none)
    :replaceable(old_file) => @write(folder, listed, old_file)
  }

  cleanup.after_restored_file(folder, path) catch error { warn_of_leftover(error) }
  @judge.note_restored(folder, path)
  outcome
}

// An `io.Folder` refuses to leave itself whatever the path, but this saves asking the server.
fn check_path(path: Str) fails BadPath {
  // An escape that no backup sends could be a second spelling of another file's name.
  if system.encode_file_name(path) is none { fail BadPath.not_plain }

  parts = path.split('/').list()
  for at, part in parts {
    if part is "" | "." | ".." { fail BadPath.not_plain }
    if at < parts.size - 1 and work_folder.is_at(spellings.key(part)) { fail BadPath.reserved }
  }
}

fn Restorer.write(edit self, folder: io.Folder, listed: Manifest, take over: OldFile?) -> Outcome {
  claim if succeeds { is_in_place(listed.path) }

  {
    match take over {
      none => @create(folder, listed)
      some(old_file) => @replace(folder, listed, old_file)
    }
  } catch e {
    is_disk_full =
      e is io.Error(io.Error { reason: :full, .. }) | NotKept(NotKept { reason: :full })
    cleanup.after_failed_file(folder, listed, @request.address, is_disk_full) catch error {
      warn_of_leftover(error)
    }

    fail e
  }
}

fn Restorer.create(edit self, folder: io.Folder, listed: Manifest) -> Outcome {
  (filled, totals) = @download(folder, listed, existing: none)
  filled.publish(folder, listed)
  Outcome { totals }
}

fn Restorer.replace(
  edit self,
  folder: io.Folder,
  listed: Manifest,
  take old_file: OldFile,
) -> Outcome {
  (filled, totals) = @download(folder, listed, take old_file.file)

  // The user may have put it right during the download.
  if folder.stat(listed.path) != old_file.stat {
    match @judge.examine(folder, listed) {
      :right => return Outcome { totals }
      :must_stay(obstacle) => fail obstacle
      :missing | :replaceable(_) => {}  // `Draft.replace` reports a file that has gone.
    }
  }

  Outcome { totals, kept_as: filled.replace(folder, listed, @keeper) }
}

// Returns a draft of the whole file. It reuses what earlier work and the `existing` file have.
fn Restorer.download(
  edit self,
  folder: io.Folder,
  listed: Manifest,
  take existing: io.File?,
) -> (Draft, Totals) {
  var unfinished = draft.open(folder, listed, @request.address)
  var sources = unfinished.open_others()
  if take existing is some(file) { sources.push(file) }

  fetched = assembler.fill(edit unfinished, listed, sources, @request.average, edit @client)
  (unfinished, Totals { transferred: fetched, skipped: listed.size - fetched })
}

fn report_problem(edit report: Report, path: Str, problem: GaveUp) {
  if not is_only_about_file(problem) { return report.stop(explain(problem)) }

  report.leave_out(path, explain(problem))
  if problem is :stuck(_) { report.count_stuck_file() }
}

fn is_only_about_file(problem: GaveUp) -> Bool { problem is :stuck(_) | :refused(:rejected(404)) }

fn explain(problem: GaveUp) -> LogLine { system.unquoted_line(problem.reason()) }

fn warn_of_leftover(error: io.Error) { Log.line("chunkup: unfinished work may be left: {error}") }
