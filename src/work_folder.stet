// Names a restore's unfinished work. Later releases carry on from it, so these names can't change.
//
// A file's work folder is hidden beside it, so that the two are on the same disk. It can hold:
//
//   ADDRESS-DEPTH-VERSION.N  A draft. ADDRESS and VERSION are the hashes of the server's address
//                            and of the manifest. DEPTH is how many folders lie between the
//                            restore's folder and the file. N starts at 1, and a draft that gives a
//                            read error is followed by one with the next number.
//   ADDRESS-VERSION          An earlier release's draft, which doesn't say whose folder it's for.
//   DRAFT.finished           A whole draft that's about to replace a file, and may already have its
//                            permissions. Once the keeper has swapped the two, it's the old file.
//   DRAFT.finished.old       The keeper's copy of that old file, until the copy is whole.
//
// Any of them stays if a run is cut short, so there may be several of each.
import json
import ./disk
import ./manifest { Hash, Manifest }

const prefix = ".chunkup-unfinished-"

// Returns the path of the work folder for the file at `path`. It's named by a hash, since the
// file's own name may already be as long as the disk allows.
pub fn path_for(path: Str) -> Text {
  name = disk.name_of(path)
  "{path.trim_suffix(name)}{prefix}{Hash.of(name)}"
}

// Returns true if a folder at this path is a work folder.
pub fn is_at(path: Str) -> Bool {
  disk.name_of(path).strip_prefix(prefix) is some(rest) and Hash.read(rest) is not none
}

pub data DraftNames {
  earlier: List<Text>,  // The drafts to try to carry on from, in order.
  fresh: Text,          // The name for a new draft, if none of those can be read.
}

// `present` has the names in the file's work folder.
pub fn draft_names(address: Hash, listed: Manifest, present: [Text]) -> DraftNames {
  var earlier = List<Text>()
  legacy = legacy_draft_name(address, listed)
  if present.has(legacy) { earlier.push(legacy) }

  stem = "{owner_prefix(address, listed.path)}{version_of(listed)}"
  var number = 1
  loop {
    name = "{stem}.{number}"
    if not present.has(name) { return DraftNames { earlier, fresh: name } }
    earlier.push(name)
    number += 1
  }
}

// Begins the name of a draft for the file at `path`, or in the work folder at `path`. Restores into
// a folder and its parent can share a work folder, and its depth below each tells them apart.
pub fn owner_prefix(address: Hash, path: Str) -> Text { "{address}-{path.count("/")}-" }

pub fn legacy_draft_name(address: Hash, listed: Manifest) -> Text {
  "{address}-{version_of(listed)}"
}

fn version_of(listed: Manifest) -> Hash { Hash.of(json.encode(listed)) }

pub fn finished_name(draft: Str) -> Text { "{draft}.finished" }
pub fn old_copy_name(finished: Str) -> Text { "{finished}.old" }
