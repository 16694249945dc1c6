test "a work folder is beside its file, and is named by the hash of the file's name" {
  parent = each("", "d/", "d/e/", "/")
  expect path_for("{parent}a") == "{parent}.chunkup-unfinished-{Hash.of("a")}"
  expect is_at(path_for("{parent}a"))
}

test "an earlier release's draft is tried first, and then the numbered ones as far as a gap" {
  (address, version) = (Hash.of("vault"), Hash.of(`{"path":"d/a","size":0,"chunks":[]}`))
  listed = Manifest { path: "d/a", size: 0, chunks: [] }
  (legacy, stem) = ("{address}-{version}", "{address}-1-{version}")

  expect draft_names(address, listed, ["{stem}.1.finished", "{address}-0-{version}.1"])
    == DraftNames { earlier: [], fresh: "{stem}.1" }
  expect draft_names(address, listed, ["{stem}.1", "{stem}.2", "{stem}.4", legacy])
    == DraftNames { earlier: [legacy, "{stem}.1", "{stem}.2"], fresh: "{stem}.3" }
}
