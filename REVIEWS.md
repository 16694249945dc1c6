# Reviews

## 2027-01-07, of 6fb31ed

Two small bugs. Neither loses a file or a backup.

### What was tried
The built program ran against test/server.py, and gave the right answers for:
- **Names and settings:** odd and non-UTF-8 names, a path of 20,000 bytes, odd addresses, linked and missing folders, hard links, ACLs, times in 1906 and 2445, and a file full of multipart boundaries.
- **The link:** https with a token, 8 KB a second each way, dropped connections, chunked replies, `Retry-After` in seconds and as a date, and the rate through retries.
- **Size:** 3,000 files, a 1.3 GB file at the largest chunk size, 300 MB at the smallest, and a journal of 4 million chunks.
- **`--keep-old`:** 400 kills at random times, 2,400 saves and appends at random times, and links and swaps that were made to fail.

Nothing was run as an ordinary user, or on a real FAT or NFS disk.

### Bugs

1. **A restore deletes the unfinished work of another restore in a subfolder.**
   - Input: back up `d`, which has one random file of 20,000,000 bytes. Start `--restore d/recovered`, and kill it at its fourth `/chunks/get`, when it has 10,421,326 bytes. Run `--restore d`, which finds the file right and exits with 0. Then run `--restore d/recovered` again. All use the same address.
   - Right: the last run fetches 9,578,674 bytes, as a resumed restore does with no run in between. README.md says that after a kill "at most one batch is fetched twice". NOTES.md has a finished restore remove work "for files that are no longer listed", and this file is still listed.
   - Seen: `--restore d` empties `d/recovered` without a word, and the last run prints `big: 20,000,000 bytes fetched, 0 skipped`. On a slow link, that could be hours of downloading.

2. **On a failing disk, a run that exits with 2 can still change the remembered folder.** It takes two faults.
   - Input: back up `d`. Then back up `e` with `--moved`, while the sync of the journal's new line fails and so does cutting it off: `strace -f -e inject=fsync:error=EIO:when=4+ -e inject=ftruncate:error=EIO …`. Then back up `d`, with no faults.
   - Right: `d` is backed up. NOTES.md says that a run that exits with 2 leaves the remembered folder as it was, including "one that can't write the folder down".
   - Seen: the `--moved` run exits with 2. After it, `d` is refused with "this address has the backup of …/e", and `e` is accepted without `--moved`. If only the sync fails, all is right.

### For the owner to decide
Each of these was seen, and could hurt a user. The first six are gaps that README.md or NOTES.md names.

- **A restore can report success for a file that a power cut then zeroes** (the open question in NOTES.md). On the simulated disk, a draft's sync and both cuts failed, and the next `--replace` exited with 0. After a power cut the file held three zero bytes, and neither "one" from the backup nor the "mine" that it replaced.
- **`--keep-old` can lose a save to a file that's held open for writing.** A new version, also held open, was renamed over it at a random time in a 20 ms restore. That save was lost in 20 of 1,200 runs, and in none of 1,200 with the files closed. Where the old file is copied, what its writer adds afterward is lost too, and the run exits with 0.
- **A second folder can overwrite a backup, with exit code 0.** It did when the address said `localhost` in place of `127.0.0.1`, and when another folder took the first one's path, as another disk at the same mount point would.
- **A backup can save nothing and exit with 0.** An empty folder, such as the mount point of an unplugged disk, gives "Backed up 0 files" and no request. So does one whose files are all behind a link, with a warning. Only NOTES.md says that links are passed over.
- **Five bad files in a row hold back all later ones.** Five manifests that got a 500 stopped a backup after 16 minutes, with the sixth file unsaved. Five damaged chunks stopped a restore after 15. A restore can get past them with `--only`, but a backup has no such option.
- **A file that later became a folder comes back as the old file,** and the folder's files are reported as not restored. README.md's way around it works, but no whole restore of that address can exit with 0 again.
- **In repetitive data, an insertion can resend all the rest of the file,** though SPEC.md and rule 3 say that only nearby chunks change. Four bytes inserted in the middle of ten minutes of a 440 Hz tone (16-bit stereo, 106 MB) sent 53 MB. In random data and in text they sent under 0.2 MB. Cutting at the maximum size is part of the design, so it may be enough to state the limit.
- **A sparse file comes back at its full size,** which isn't mentioned anywhere. One that took 84 KB took 1.3 GB once restored, so a restore may not fit on the disk that it came from.

## 2027-01-07, of 4122024

Two more bugs. Neither loses a backup. The code hasn't changed since the review above, whose findings still stand.

### What was tried
This looked where that review didn't. The built program gave the right answers for:
- **Permissions,** with root's capabilities dropped so that modes apply: read-only, unreadable, sticky and set-group-ID folders, read-only files and other users' files, and four umasks.
- **Replies:** a `Retry-After` of up to 15 minutes and malformed ones, an early 413, 100, 103, 201, 202 and 302, extra fields, upper-case hashes, an untrusted certificate, broken TLS handshakes, and an upload at 2 KB a second.
- **The process:** SIGTERM, SIGINT and SIGHUP, a stop of 150 s, closed and full outputs, limits on file size and open files, empty environment variables, and its own journal or log in the folder.
- **Files:** 60,000 in one folder, and ones swapped for pipes, links and folders after the listing.
- **637 random histories** of edits, backups and `--keep-old` restores, with hard links, `--only`, and up to three restores killed at once. No file was wrong or lost, and each backup's totals added up.

A disk that ignores case was only simulated. Read errors and a full disk were injected with strace.

### Bugs

1. **Over https, a slow link times out after 10 seconds and not 2 minutes, so nothing is backed up or restored.**
   - Input: back up one file of 3 bytes to an https server with a trusted certificate, through a relay that loses nothing but delays everything by 6 s each way, as a congested link does.
   - Right: it exits with 0, as it does in 36 s over http through the same relay. NOTES.md says that "a call times out only if it makes no progress for 2 minutes", and a slow link is what SPEC.md is for. With a token, a remote server has to be https.
   - Seen: each of ten connections is dropped after 10.0 s, with "the TLS handshake timed out". The server gets no request, and the run exits with 3 after 281 s. A restore does the same. So does a backup with no delay at a steady 100 bytes a second, which takes 15 s over http. With 4 s each way, https works.

2. **On a disk that ignores case, `--replace` can undo a file that it has just reported as restored, and exit with 0.** The file has to have a second hard link.
   - Input, on the simulated disk with `ignores_case`: the server has `A` ("one") and `a` ("two"), as it would after `a` was renamed and edited. `out/A` holds "one", and has a hard link outside `out`. Run `--restore out --replace`.
   - Right: `A` still holds "one", `a` is reported as not restored, and it exits with 1, as it does without the link. NOTES.md says that `--replace` doesn't "replace a file that this run has restored under another spelling", and rule 11 forbids the success.
   - Seen: it prints `A: 0 bytes fetched, 3 skipped`, `a: 3 bytes fetched, 0 skipped` and `Restored 2 files`, warns of nothing, and exits with 0. `out` has just `A`, which now holds "two".

### For the owner to decide
Each of these was seen, and could hurt a user. The first six follow from what README.md or NOTES.md says.

- **Where case is ignored, an old spelling can replace the current file,** with no hard link too. With `A` ("old") and `a` ("new") on the server and `out/a` already right, `--replace` left "old" in it, reported `a` as not restored, and exited with 1. `--only a` gets it back.
- **`--replace` can't mend a file that has a read error,** though a bad sector is a common reason to restore. It says only "the system reported an error", and the user has to move the file away. A read error in the hidden unfinished work blocks its file in the same way, on every run, and the message doesn't name that work.
- **A backup can exit with 0 and not be restorable.** After a chunk was emptied on the server, a backup succeeded and sent nothing, even with the journal deleted. Only a restore finds such damage, and no option sends the chunk again.
- **Short runs never reach a new file behind many old ones,** since each run posts every manifest again from the top. With 300 unchanged files, two runs that were killed after 20 s each got through about 180. At the default rate, 60,000 files would take 100 minutes before the run got past them.
- **A large file that's added to all the time is never backed up.** One of 200 MB that gained a line every 50 ms was left out of three runs in three, with exit code 1.
- **Failing at the last step can be costly.** A disk that was full only when the file got its name cost the whole 20 MB download. And where another user's file in a sticky folder couldn't be replaced, each `--keep-old` run left one more kept name (`b.old`, `b.old.2`) without mentioning it.
- **`--replace` drops a file's `user.*` extended attributes,** such as tags, without a word. No backup has them.
- **Over https, a reply needs a length, chunked encoding or a clean TLS close,** which README.md doesn't ask of the server. A Python server that just closed the connection worked over http. Over https the run stopped with 3 after three minutes.
