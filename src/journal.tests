import system { FakeDisk }

with Fs, Disk, FileInfo, FileControl = FakeDisk.new()

fn record_in_new_run(hashes: [Hash]) {
  var journal = open("journal")
  journal.record(hashes)
}

test "what was recorded survives a power cut" {
  record_in_new_run([Hash.of("a"), Hash.of("b")])
  record_in_new_run([Hash.of("c")])
  Disk.restart(each(0..10))
  expect open("journal").confirmed == Set.of([Hash.of("a"), Hash.of("b"), Hash.of("c")])
}

test "a torn line is passed over, and doesn't spoil the next" {
  io.save("journal", "{Hash.of("a")}\n" + "{Hash.of("b")}"[..each(1, 32, 63)])
  record_in_new_run([Hash.of("c")])
  expect open("journal").confirmed == Set.of([Hash.of("a"), Hash.of("c")])
}

test "garbage hides nothing, and confirms no hash that it doesn't spell out" (garbage: List<u8>) {
  io.save("journal", concat(["{Hash.of("a")}\n", garbage, "\n{Hash.of("b")}\n"]))
  confirmed = open("journal").confirmed.keys()
  expect confirmed.filter(hash => not garbage.lower_ascii().contains("{hash}"))
    == [Hash.of("a"), Hash.of("b")]
}

test "a line that's garbled into another hash doesn't confirm its chunk" {
  line = each("0".repeat(64), "0" + "{Hash.of("a")}"[1..])
  io.save("journal", "{line}\n")
  expect not open("journal").confirmed.has(Hash.of("a"))
}

test "a chunk that couldn't be written down isn't confirmed" {
  var journal = open("journal")
  Fs.free_bytes = 0
  expect journal.record([Hash.of("a")]) fails io.Error { reason: :full, .. }
  expect journal.confirmed.is_empty()
}

test "only one run has the journal at a time" {
  _first = open("journal")
  expect open("journal") fails io.Error { reason: :busy, .. }
}

// ## The folder

fn remember_in_new_run(folder: Str) {
  var journal = open("journal")
  journal.remember(folder)
}

test "the last folder survives a power cut, whatever its name" (first: Text, last: Text) {
  remember_in_new_run(first)
  record_in_new_run([Hash.of("a")])
  remember_in_new_run(last)
  Disk.restart(0)

  journal = open("journal")
  expect journal.folder == last and journal.confirmed == Set.of([Hash.of("a")])
}

test "a folder's name can't pass for another line" {
  folder = each("/a\n{Hash.of("a")}\n", "/a\n{folder_line("/b")}", "/a b", "/a%20b", "/a\r")
  remember_in_new_run(folder)

  journal = open("journal")
  expect journal.folder == folder and journal.confirmed.is_empty()
}

test "a folder's line that's torn or garbled leaves the folder before it" {
  line = folder_line("/photos/2026")
  at = each(0..line.size)
  damaged: Text = each(line[..at], line[..at] + "x" + line[at + 1..])
  io.save("journal", "{folder_line("/videos")}\n{damaged}")
  expect open("journal").folder == "/videos"

  remember_in_new_run("/music")
  expect open("journal").folder == "/music"
}

test "a folder that a killed run left unsynced is synced by the next" {
  io.save("journal", "")
  io.open_to_write("journal").add("{folder_line("/photos")}\n")
  expect open("journal").folder == "/photos"
  Disk.restart(0)
  expect open("journal").folder == "/photos"
}

test "the same folder isn't written again" {
  for _ in 0..2 { remember_in_new_run("/photos") }
  expect io.read_text("journal") == "{folder_line("/photos")}\n"
}

test "a folder that couldn't be written down isn't remembered" {
  remember_in_new_run("/photos")
  {
    var journal = open("journal")
    if each(true, false) { Fs.free_bytes = 0 } else { Fs.failing_syncs = 1 }
    expect journal.remember("/videos") fails io.Error { .. }
  }

  expect open("journal").folder == "/photos"
}
