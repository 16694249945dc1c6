// Removes a restore's unfinished work, once it's of no more use. Work that another run has locked
// always stays.
import io
import ./disk
import ./manifest { Hash, Manifest }
import ./spellings
import ./work_folder

// Removes all work on the file at `path`, whichever restore did it.
pub fn after_restored_file(folder: io.Folder, path: Str) fails io.Error {
  remove_if(folder, work_folder.path_for(path), _ => true)

  // A run that was cut short may have removed it, or named the file, and not have synced that.
  folder.sync(disk.parent_of(path))
}

// Leaves the next run all work on this file that isn't empty. But if it has filled the disk, what
// restores from this address into this folder did goes instead, to make room for the other files.
pub fn after_failed_file(folder: io.Folder, listed: Manifest, address: Hash, is_disk_full: Bool)
    fails io.Error {
  work = work_folder.path_for(listed.path)
  if not is_disk_full {
    return remove_if(folder, work, draft => draft.stat.size == 0)
  }

  own = [work_folder.owner_prefix(address, work), work_folder.legacy_draft_name(address, listed)]
  remove_if(folder, work, draft => own.any(prefix => draft.name.starts_with(prefix)))
}

// Removes the work in and below `path` that restores from this address into this folder did. That
// on the `spared` files stays, since their paths may be other spellings of ones below `path`.
pub fn after_complete_run(folder: io.Folder, path: Str, address: Hash, spared: [Text])
    fails io.Error {
  if folder.stat(path)?.kind is not some(:folder) { return }

  // No restore could have worked in a folder that's closed to the user, such as lost+found.
  entries = folder.walk(
    path,
    _ => true,
    (_, e) => {
      if e.reason is not :denied { fail e }
    },
  )

  spared_work = Set.of(spared.map(file => spellings.key(work_folder.path_for(file))))
  for entry in entries {
    if not work_folder.is_at(entry.name) { continue }
    work = if path.is_empty() { entry.name } else { "{path}/{entry.name}" }
    if spared_work.has(spellings.key(work)) { continue }

    own = work_folder.owner_prefix(address, work)
    remove_if(folder, work, draft => draft.name.starts_with(own))
  }
}

// Removes a work folder's useless drafts, unless another run is using it. The folder goes with the
// last draft.
fn remove_if(folder: io.Folder, path: Str, is_useless: fn(io.Entry) -> Bool) fails io.Error {
  if folder.stat(path)?.kind is not some(:folder) { return }

  work = folder.subfolder(path)
  _lock = work.lock(wait: 0s) catch io.Error { reason: :busy, .. } { return }
  drafts = work.list()
  if drafts.all(draft => is_useless(draft)) { return folder.remove_tree(path) }
  for draft in drafts {
    if is_useless(draft) { work.remove_tree(draft.name) }
  }
}
