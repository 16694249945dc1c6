// Backs up each file in a folder.
import io
import system
import ./backup_server { BackupApi }
import ./chunker { Average }
import ./journal { Journal }
import ./manifest { Manifest }
import ./report { Report }
import ./uploader { Problem, Uploader }
import ./work_folder

// Goes on past a problem with one file, and stops at one that every file would meet. The journal
// is left with `real_path` as its folder, unless this fails.
pub fn run(folder: io.Folder, real_path: Str, average: Average, take journal: Journal) -> Report
    fails io.Error {
  // Each manifest that's posted is that of the file at its path, so no backup is spoiled.
  claim before BackupApi.post_manifest(posted) { is_true_to_file(posted, folder, average) }

  // A write to a file would make `io.holds` false, and so excuse any manifest of it.
  claim never uses files except [files.read, Journal.record, Journal.remember]

  // A run reports no problem only if the server saved a manifest for every file that was found.
  claim if succeeds and result.is_complete() {
    after list_all returned entries {
      every entry in entries { is_dealt_with(entry) }
    }
  }

  // That would also be true of a run that found nothing, or never looked.
  claim if succeeds and result.is_complete() { BackupApi.post_manifest returned :saved }
  claim if succeeds {
    (list_all returned _) and any io.Folder.list_names(_, path) returned _ { path == "" }
  }

  // The journal has this folder, and is given no other, before any request.
  claim before Journal.remember(_, remembered) { remembered == real_path }
  claim before Uploader.back_up(_, _, _) { Journal.remember returned _ }

  var report = Report.new(:backup)
  entries = list_all(folder, edit report)

  // This comes after the listing, so that a folder that can't be listed isn't remembered.
  journal.remember(real_path)
  var uploader = Uploader.new(journal)
  for at, entry in entries {
    invariant if report.files_done > 0 { BackupApi.post_manifest returned :saved }
    invariant if not report.has_left_out {
      every earlier in entries[..at] { is_dealt_with(earlier) }
    }

    if entry.stat.kind is :folder { continue }
    if entry.stat.kind is not :file {
      pass_over(entry.name, "it isn't a regular file")
      continue
    }

    back_up_file(folder, entry.name, average, edit uploader, edit report) catch problem {
      report_problem(edit report, entry.name, problem)
      if report.has_stopped() { return report }
    }
  }

  report
}

// Lists all that's below the folder, and reports each name that it can't look up or go into.
// `Folder.walk` would drop a whole folder for one such name, and pass over one that was moved.
fn list_all(folder: io.Folder, edit report: Report) -> List<io.Entry> fails io.Error {
  var entries = List<io.Entry>(), seen = Set<Text>()

  // The second pass finds what was moved into a folder that the first had already listed.
  for _ in 0..2 {
    var waiting = folder.list_names().reversed()
    while waiting.pop() is some(name) {
      is_new = seen.add(name)
      {
        stat = folder.stat(name) else fail folder.error(name, :missing)
        if stat.kind is :folder and work_folder.is_at(name) {
          if is_new { pass_over(name, "it's a restore's unfinished work") }
          continue
        }

        if is_new { entries.push(io.Entry { name, stat }) }
        if stat.kind is :folder {
          waiting.append(folder.list_names(name).reversed().map(below => "{name}/{below}"))
        }
      } catch e {
        if is_new { report.leave_out(name, "{e.reason}") }
      }
    }
  }

  entries
}

spec fn is_dealt_with(entry: io.Entry) -> Bool {
  entry.stat.kind is not :file or was_saved(entry.name)
}

spec fn was_saved(name: Str) -> Bool {
  any BackupApi.post_manifest(posted) returned :saved { posted.path == name }
}

// The manifest was made while the file's size and time stayed the same, and it describes whatever
// contents the reads of that file have agreed with.
spec fn is_true_to_file(posted: Manifest, folder: io.Folder, average: Average) -> Bool {
  name = folder.name_of(posted.path)
  (any io.File.fail_if_changed<Manifest>(file, _) returned listed {
    file.name == name and listed == posted
  })
    and manifest.is_within_limits(posted.chunks, average)
    and every contents: List<u8> {
      if io.holds(name, contents) { manifest.describes(posted, contents, average) }
    }
}

fn back_up_file(
  folder: io.Folder,
  name: Str,
  average: Average,
  edit uploader: Uploader,
  edit report: Report,
) fails Problem {
  claim before BackupApi.post_manifest(posted) { is_true_to_file(posted, folder, average) }
  claim if succeeds { was_saved(name) }

  file = folder.open(name) catch e { fail Problem.file_unreadable(e) }
  listed = file.fail_if_changed(() => manifest.describe(file, name, average)) catch e {
    fail Problem.file_unreadable(e)
  }

  // A write can leave the size and the time as they were, as one through a memory mapping does. If
  // a second reading agrees with the first, the file held all of those bytes in between.
  for chunk in listed.chunks {
    _ = chunk.read_from(file) catch e { fail Problem.file_unreadable(e) }
  }

  uploader.back_up(file, listed) catch problem {
    report.add_bytes(uploader.count(listed))
    fail problem
  }

  report.add_file(name, uploader.count(listed))
}

// This doesn't make the backup incomplete.
fn pass_over(name: Str, reason: LogLine) {
  Log.line("chunkup: {name}: passed over, since {reason}")
}

fn report_problem(edit report: Report, name: Str, problem: Problem) {
  if not is_only_about_file(problem) { return report.stop(explain(problem)) }

  report.leave_out(name, explain(problem))
  if problem is :manifest_stuck(_) { report.count_stuck_file() }
}

fn is_only_about_file(problem: Problem) -> Bool {
  match problem {
    :file_unreadable(_) | :chunks_lost(_) | :manifest_stuck(_) => true
    :manifest_failed(failure) => failure is :rejected(400 | 413 | 422)
    :journal_unwritable(_) | :chunks_failed(_) | :chunk_too_large(_) => false
  }
}

fn explain(problem: Problem) -> LogLine {
  match problem {
    :file_unreadable(e) => "{e.reason}"
    :journal_unwritable(e) => "can't add to the journal: {e}"
    :chunks_lost(journal) => "the server has lost chunks, so delete {journal} to send them again"
    :chunk_too_large(size) => "the server won't take a chunk of {size} bytes, so lower --chunk-size"
    :chunks_failed(failure) | :manifest_failed(failure) | :manifest_stuck(failure) =>
      system.unquoted_line(failure.reason())
  }
}
