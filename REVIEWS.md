# Reviews

## 2027-01-07, of 6fb31ed

Two small bugs. Neither loses a file or a backup.

### What was tried
The built program ran against test/server.py, and gave the right answers for:
- **Names and settings:** odd and non-UTF-8 names, a path of 20,000 bytes, odd addresses, linked and missing folders, hard links, ACLs, times in 1906 and 2445, and a file full of multipart boundaries.
- **The link:** https with a token, 8 KB a second each way, dropped connections, chunked replies, `Retry-After` in seconds and as a date, and the rate through retries.
- **Size:** 3,000 files, a 1.3 GB file at the largest chunk size, 300 MB at the smallest, and a journal of 4 million chunks.
- **`--keep-old`:** 400 kills at random times, 2,400 saves and appends at random times, and links and swaps that were made to fail.

Nothing was run as an ordinary user, or on a real FAT or NFS disk.

### Bugs

1. **A restore deletes the unfinished work of another restore in a subfolder.**
   - Input: back up `d`, which has one random file of 20,000,000 bytes. Start `--restore d/recovered`, and kill it at its fourth `/chunks/get`, when it has 10,421,326 bytes. Run `--restore d`, which finds the file right and exits with 0. Then run `--restore d/recovered` again. All use the same address.
   - Right: the last run fetches 9,578,674 bytes, as a resumed restore does with no run in between. README.md says that after a kill "at most one batch is fetched twice". NOTES.md has a finished restore remove work "for files that are no longer listed", and this file is still listed.
   - Seen: `--restore d` empties `d/recovered` without a word, and the last run prints `big: 20,000,000 bytes fetched, 0 skipped`. On a slow link, that could be hours of downloading.

2. **On a failing disk, a run that exits with 2 can still change the remembered folder.** It takes two faults.
   - Input: back up `d`. Then back up `e` with `--moved`, while the sync of the journal's new line fails and so does cutting it off: `strace -f -e inject=fsync:error=EIO:when=4+ -e inject=ftruncate:error=EIO …`. Then back up `d`, with no faults.
   - Right: `d` is backed up. NOTES.md says that a run that exits with 2 leaves the remembered folder as it was, including "one that can't write the folder down".
   - Seen: the `--moved` run exits with 2. After it, `d` is refused with "this address has the backup of …/e", and `e` is accepted without `--moved`. If only the sync fails, all is right.

### For the owner to decide
Each of these was seen, and could hurt a user. The first six are gaps that README.md or NOTES.md names.

- **A restore can report success for a file that a power cut then zeroes** (the open question in NOTES.md). On the simulated disk, a draft's sync and both cuts failed, and the next `--replace` exited with 0. After a power cut the file held three zero bytes, and neither "one" from the backup nor the "mine" that it replaced.
- **`--keep-old` can lose a save to a file that's held open for writing.** A new version, also held open, was renamed over it at a random time in a 20 ms restore. That save was lost in 20 of 1,200 runs, and in none of 1,200 with the files closed. Where the old file is copied, what its writer adds afterward is lost too, and the run exits with 0.
- **A second folder can overwrite a backup, with exit code 0.** It did when the address said `localhost` in place of `127.0.0.1`, and when another folder took the first one's path, as another disk at the same mount point would.
- **A backup can save nothing and exit with 0.** An empty folder, such as the mount point of an unplugged disk, gives "Backed up 0 files" and no request. So does one whose files are all behind a link, with a warning. Only NOTES.md says that links are passed over.
- **Five bad files in a row hold back all later ones.** Five manifests that got a 500 stopped a backup after 16 minutes, with the sixth file unsaved. Five damaged chunks stopped a restore after 15. A restore can get past them with `--only`, but a backup has no such option.
- **A file that later became a folder comes back as the old file,** and the folder's files are reported as not restored. README.md's way around it works, but no whole restore of that address can exit with 0 again.
- **In repetitive data, an insertion can resend all the rest of the file,** though SPEC.md and rule 3 say that only nearby chunks change. Four bytes inserted in the middle of ten minutes of a 440 Hz tone (16-bit stereo, 106 MB) sent 53 MB. In random data and in text they sent under 0.2 MB. Cutting at the maximum size is part of the design, so it may be enough to state the limit.
- **A sparse file comes back at its full size,** which isn't mentioned anywhere. One that took 84 KB took 1.3 GB once restored, so a restore may not fit on the disk that it came from.
