// Tells the user how a backup or a restore is going, and turns that into an exit code.
import io
import printf

// The words in which the two reports differ.
pub table Job | verb: LogLine | done: LogLine | heading: Str | transferred: Str | stuck: LogLine {
  backup      | "back up"     | "backed up"   | "Backed up"  | "sent"           | "manifests"
  restore     | "restore"     | "restored"    | "Restored"   | "fetched"        | "files"
}

// In bytes.
pub data Totals { transferred: Size = 0, skipped: Size = 0 }

// The server is taken for dead once this many files are stuck, with none done between them.
const max_stuck_files = 5

pub type Report {
  job: Job,
  pub readonly files_done: Size = 0,  // In a restore, this includes those that were already right.
  pub readonly has_left_out: Bool = false,
  totals: Totals = Totals {},
  stuck_files: Size = 0,  // Since the last one that was done.
  stopped_by: LogLine? = none,
}

pub fn Report.new(job: Job) -> Report { Report { job } }

pub fn Report.has_stopped(self) -> Bool { @stopped_by is not none }

pub fn Report.is_complete(self) -> Bool {
  @stopped_by is none and not @has_left_out and @files_done > 0
}

// Counts a file that's done, and prints its line.
pub fn Report.add_file(edit self, path: Str, totals: Totals, kept_as: Text? = none) {
  @files_done += 1
  @stuck_files = 0
  @add_bytes(totals)

  var line = "{path}: {totals.describe(@job)}"
  if kept_as is some(name) { line.add(", old file kept as {name}") }
  Console.print(printf.replace_control_chars(line))
}

pub fn Report.add_bytes(edit self, totals: Totals) {
  @totals.transferred += totals.transferred
  @totals.skipped += totals.skipped
}

pub fn Report.leave_out(edit self, path: Str, reason: LogLine) {
  @has_left_out = true
  Log.line("chunkup: {path}: not {@job.done}: {reason}")
}

// Counts a file that was left out because it used up its tries. Too many of those stop the run.
pub fn Report.count_stuck_file(edit self) {
  @stuck_files += 1
  if @stuck_files == max_stuck_files {
    @stop("{@stuck_files} {@job.stuck} in a row didn't get through")
  }
}

pub fn Report.stop(edit self, reason: LogLine) { @stopped_by = reason }

// Prints the totals and what went wrong, if anything did. Returns the exit code.
pub fn Report.finish(self) -> u8 {
  Console.print("{@job.heading} {@files_done.with_noun("file", "files")}: {@totals.describe(@job)}")
  if @is_complete() { return 0 }
  if @stopped_by is some(reason) { return io.report(3, "chunkup: stopped early: {reason}") }
  if not @has_left_out { return io.report(1, "chunkup: found nothing to {@job.verb}") }
  io.report(1, "chunkup: the {@job.name} is incomplete")
}

fn Totals.describe(self, job: Job) -> Text {
  unit = if @transferred == 1 { "byte" } else { "bytes" }
  "{@transferred.with_commas()} {unit} {job.transferred}, {@skipped.with_commas()} skipped"
}
