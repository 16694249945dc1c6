# Notes

## Rules that must always hold
1. Joining the chunks that a file's manifest lists gives back the file exactly.
2. Every chunk is between the minimum and the maximum size, except that a file's last one may be smaller.
3. The hash that was rolled up to a window equals the hash of just that window's bytes, so an edit changes only the chunks near it.
4. A chunk that the journal records as confirmed is never sent again, also after `--moved`.
5. A file's manifest is posted only after the server has confirmed every chunk in it.
6. The server never gets requests faster than its rate.
7. A run never reports success when a file wasn't backed up, or if it backed up nothing.
8. A backup makes no request for a folder other than the one that the journal remembers, unless the user gave `--moved`.
9. A restored file appears under its name only when it's whole and matches its manifest. Until then, whatever was there stays as it was, even through a kill or a power cut. README.md gives the one gap, after a failed sync, which the owner has accepted so that a resumed restore needn't copy its work.
10. Whatever the server says, a restore writes nothing outside its folder and the journals' folder.
11. A restore never reports success when a file that was asked for wasn't restored, or if it undid one that it reported as restored.
12. A restore replaces nothing but a regular file, and that only with `--replace`.
13. A restore changes neither the journal's chunks nor its remembered folder.
14. A restore's unfinished work is never backed up.
15. With `--keep-old`, a restore loses nothing that was in the folder, and overwrites nothing in order to keep a file.
16. A restore never replaces a file that's right for a path that was asked for. README.md gives the one gap, a FAT short name.
17. A finished restore leaves other folders' restores their work, except on a file that it has itself restored.

## Other rules
- Only regular files are backed up, and only their paths and contents. Links, pipes and devices are passed over with a warning that doesn't change the exit code. Empty folders, modes, times and deletions aren't recorded.
- Every backup reads every file twice and posts its manifest, even if nothing has changed.
- A manifest's path is relative to the folder, so two folders need two server addresses, such as `/photos` and `/videos`. In a name that isn't UTF-8, each bad byte is sent as the character U+10FE00 plus that byte. So is each byte of such a character that's really in a name, so that no two names are sent alike.
- A file that can't be read, changes under the run or has its manifest refused (400, 409, 413 or 422) is reported and left out, and the run goes on. A file that only grows after it was first read is saved as it was then. A change is missed only if it keeps the size and the time, and is undone and made again in step with the two readings.
- A name that can't be looked up, or that's moved or deleted after it was listed, is reported and left out in the same way, with all that's under it. A run isn't a snapshot: it lists the folder twice before it reads any file, and what appears after that waits for the next run.
- A timeout, a broken connection, an unreadable reply, a 408, a 429, a 5xx, or a 413 for a batch of several chunks is tried again, after waits that double from 1 s to 1 min, less a random part of up to half. After ten such failures with no progress, a query or an upload stops the run, and a manifest leaves out just its file, up to README.md's limit. Each manifest has ten tries of its own, with waits that start again from the shortest. Any other refusal stops the run at once. That includes a 413 for a query, or for a single chunk, where the user is told to lower `--chunk-size`.
- A chunk that the server has lost isn't sent again until the journal is deleted. The server is expected to refuse the manifest, and the user is then told which journal to delete.
- After a broken upload, the server is asked again before anything is resent. That, or a 413, halves the batch, and each good upload adds one chunk back.
- "Sent" counts each chunk that this run uploaded and had confirmed, once, without retries or headers. "Skipped" counts the files' other confirmed bytes, including repeated chunks.
- A journal belongs to a server's address as it's written, apart from a closing slash, and not to a token. A second run with the same journal exits with 2, and doesn't wait.
- A backup sets its journal's folder once it has listed the folder, even an empty one, and that's on the disk before any request. A run that exits with 2 leaves the remembered folder as it was, unless the disk fails both at writing the new one and at undoing that. That includes one that can't write the folder down, or can't find its absolute path, as on a Linux without /proc or for a path of 4,096 bytes or more.
- A journal that has no folder, such as one from an earlier release, takes that of its next backup and keeps its chunks. A folder's line that's damaged is passed over, so the one before it counts, if there is one.
- The user gives the rate, and it holds for one address and journal.
- A run waits one request's interval before it begins, and from the end of each request to the start of the next. So the rate holds from one run to the next, and however long a request takes to arrive. It can't allow for one that arrives after the run gave up on it, or for another run that calls the same server by another address.

### Restoring
- The token, the rate, timeouts and the waits between tries are a backup's. A wrong chunk, another path's manifest and a list that isn't in rising order after `after` are unreadable replies. Nothing of such a reply is kept.
- Each page of the list, each manifest and each batch of chunks has ten tries of its own. A broken or unreadable reply for chunks, or a 413, halves the batch, and each good one adds a chunk back. Any refusal but a 404 for a manifest or chunks, or a 413 for several chunks, stops the run.
- A path that escapes its bytes in a way that no backup does isn't restored.
- The whole list is read before any file, also with `--only`.
- A file that's left out for another reason neither counts among the five that use up their tries nor starts the count again.
- "Fetched" counts each chunk that this run downloaded for a file, once, and "skipped" is the rest of its size. A file that isn't restored adds nothing to the totals.
- After a kill or an outage, the next restore fetches at most one batch again. If the file's backup has changed meanwhile, what was fetched is reused as a replaced file's chunks are.
- `--replace` keeps a file's read, write and execute bits, its group and its ACL, and its owner if the user may set that. It drops set-user-ID and set-group-ID bits, and other hard links keep the old contents. A file whose group matters and can't be kept isn't restored. Nor is one that can't be opened, or that the user may not read, since it can't be compared.
- A read error is any failure of a read that has no more exact reason, such as an input/output error. A file that gives one matches no backup, but it's read once more before it's taken not to match another spelling's. Its readable chunks are reused, apart from shifted ones near the error.
- `--replace` doesn't replace the run's own journal, if that's in the folder, and reports it as not restored.
- Before `--replace` replaces a file, it gets the manifest of each other spelling of that name that was asked for. If one fails ten times, the file stays, since it may be right, and counts among the five that use up their tries. One that gets a 404, or whose chunks are flawed, matches no file.
- A file whose size, time or identity changes during its download is compared again when that ends. A save after that is replaced, or kept, even if it's right.
- Unfinished work is kept beside its file, in a folder named `.chunkup-unfinished-` and 64 hex digits. A backup passes over any folder with such a name, with a warning that doesn't change the exit code, and a path that leads through one, even in capitals, isn't restored.
- All unfinished work on a file is removed once a restore has that file right. If the file fills the disk, only the work of restores from this address into this folder is removed. A restore that gets every file also removes the rest of their work, in the folder or under `--only`, which was for files that are no longer listed. If work can't be removed, there's a warning that doesn't change the exit code.
- Work records its depth below its restore's folder, so it's still that folder's if the folder is moved. An earlier release's work doesn't. It's carried on from, but stays if its file is no longer listed.
- Folders that were made for a file stay, even if it isn't restored.

### Keeping old files
- With `--keep-old`, each file that `--replace` replaces is kept under the first free one of its name plus `.old`, `.old.2`, `.old.3` and so on. A name is taken if anything is there, or if the server lists it or a path under it, even outside `--only`. A file that can't be kept isn't replaced.
- The old file has its second name, on the disk, before it loses its first (rule 9). So a run that's cut short or fails between the two leaves both. Neither is removed, and the next run keeps the file again under the next free name.
- What's kept is the file that's there when the download ends. If its kept name would be too long, that's found before any chunk is fetched.
- The kept file is the old one itself, so it still shares its contents with any other hard links. One that can't be linked, as on FAT or if it's another user's, is copied instead. That takes room for the copy, which gets its permissions and owner as a replacement does. If it doesn't fit, the file's unfinished work is removed.
- A file that's saved anew while it's being kept, or edited while it's being copied, is reported as not restored. So is one whose kept name is taken just then. If a save comes in the instant before it's replaced, the newer version is kept too, and its line gives that name.
- On a disk that ignores case, a kept name can be that of a listed file in another case. The kept file is then replaced in its turn, and kept again.
