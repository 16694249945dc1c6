import system { FakeDisk }

with Fs, Disk, FileInfo, FileControl = FakeDisk.new()

fn record_in_new_run(hashes: [Hash]) {
  var journal = open("journal")
  journal.record(hashes)
}

test "what was recorded survives a power cut" {
  record_in_new_run([Hash.of("a"), Hash.of("b")])
  record_in_new_run([Hash.of("c")])
  Disk.restart(each(0..10))
  expect open("journal").confirmed == Set.of([Hash.of("a"), Hash.of("b"), Hash.of("c")])
}

test "a torn line is passed over, and doesn't spoil the next" {
  io.save("journal", "{Hash.of("a")}\n" + "{Hash.of("b")}"[..each(1, 32, 63)])
  record_in_new_run([Hash.of("c")])
  expect open("journal").confirmed == Set.of([Hash.of("a"), Hash.of("c")])
}

test "garbage hides nothing, and confirms no hash that it doesn't spell out" (garbage: List<u8>) {
  io.save("journal", concat(["{Hash.of("a")}\n", garbage, "\n{Hash.of("b")}\n"]))
  confirmed = open("journal").confirmed.keys()
  expect confirmed.filter(hash => not garbage.lower_ascii().contains("{hash}"))
    == [Hash.of("a"), Hash.of("b")]
}

test "a line that's garbled into another hash doesn't confirm its chunk" {
  line = each("0".repeat(64), "0" + "{Hash.of("a")}"[1..])
  io.save("journal", "{line}\n")
  expect not open("journal").confirmed.has(Hash.of("a"))
}

test "a chunk that couldn't be written down isn't confirmed" {
  var journal = open("journal")
  Fs.free_bytes = 0
  expect journal.record([Hash.of("a")]) fails io.Error { reason: :full, .. }
  expect journal.confirmed.is_empty()
}

test "only one run has the journal at a time" {
  _first = open("journal")
  expect open("journal") fails io.Error { reason: :busy, .. }
}
