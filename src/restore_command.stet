// Connects a restore to the real server, and turns its report into an exit code.
part of main

fn restore_command(options: Options, destination: Path) -> u8 {
  report = run_restore(options, destination) catch e { return io.report(2, "chunkup: {e}") }

  Console.print(report.summary())
  if report.is_complete() { return 0 }
  if report.stopped_by is some(reason) { return io.report(3, "chunkup: stopped early: {reason}") }
  if not report.has_left_out { return io.report(1, "chunkup: found nothing to restore") }
  io.report(1, "chunkup: the restore is incomplete")
}

// Fails only if the restore can't begin.
fn run_restore(options: Options, destination: Path) -> restore.Report {
  server = configured_server(options)

  // It's held for its lock, which keeps two runs from adding up to more than the server's rate.
  journal = open_journal(journal_folder(options), options.server.text())

  // A folder that's already there may be open to others, which is up to the user.
  if not io.exists(destination) { io.make_private_folders(destination) }
  folder = io.Folder.open_to_edit(destination)

  request = restore.Request {
    address: address_id(options.server.text()),
    journal: journal.stat(),
    only: options.only.map(path => copy path.trim_suffix("/")),
    may_replace: options.replace,
    keeps_old: options.keep_old,
    average: options.chunk_size,
  }

  wait_for_turn(options.rate)
  with Archive = take server { restore.run(folder, request) }
}
