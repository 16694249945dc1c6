// Connects a restore to the real server.
part of main

fn run_restore(options: Options, destination: Path) -> Report {
  server = configured_server(options)

  // It's held for its lock, which keeps two runs from adding up to more than the server's rate.
  journal = open_journal(journal_folder(options), options.server.text())

  // A folder that's already there may be open to others, which is up to the user.
  if not io.exists(destination) { io.make_private_folders(destination) }
  folder = io.Folder.open_to_edit(destination)

  request = restore.Request {
    address: address_id(options.server.text()),
    journal: journal.stat(),
    only: options.only.map(path => copy path.trim_suffix("/")),
    may_replace: options.replace,
    keeps_old: options.keep_old,
    average: options.chunk_size,
  }

  wait_for_turn(options.rate)
  with RestoreApi = take server { restore.run(folder, request) }
}
