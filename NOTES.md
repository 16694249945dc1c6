# Notes

## Rules that must always hold
1. Joining the chunks that a file's manifest lists gives back the file exactly.
2. Every chunk is between the minimum and the maximum size, except that a file's last one may be smaller.
3. The hash that was rolled up to a window equals the hash of just that window's bytes.
4. A chunk that the journal records as confirmed is never sent again.
5. A file's manifest is posted only after the server has confirmed every chunk in it.
6. The server never gets requests faster than its rate.
7. A run never reports success if a file that it was asked for wasn't backed up or restored, if it found no file, or if it undid one that it reported as restored.
8. A backup makes no request for a folder other than the one that the journal remembers, unless the user gave `--moved`.
9. A restored file appears under its name only when it's whole and matches its manifest. Until then, whatever was there stays as it was, even through a kill or a power cut. README.md gives the one gap, after a failed sync, which the owner has accepted so that a resumed restore needn't copy its work.
10. Whatever the server says, a restore writes nothing outside its folder and the journals' folder, and changes neither the journal's chunks nor its remembered folder.
11. A restore replaces nothing but a regular file, and that only with `--replace`. It never replaces one that's right for a path that was asked for. The owner has accepted the gap for FAT short names, since finding them would take a lookup of every listed path.
12. With `--keep-old`, a restore loses nothing that was in the folder, and overwrites nothing in order to keep a file. README.md gives the gaps, for writes during the run.
13. A restore's unfinished work is never backed up.
14. A finished restore leaves other folders' restores their work, even a subfolder's or a parent's, except on a file that it has itself restored.

## Other rules

### Calling the server
- A run waits one request's interval before it begins, and from the end of each request to the start of the next. So the rate holds from one run to the next with the same address and journal, and however long a request takes to arrive. It can't allow for one that arrives after the run gave up on it.
- A timeout, a broken connection, an unreadable reply, a 408, a 429, a 5xx, or a 413 for a batch of several chunks is tried again, after waits that double from 1 s to 1 min, less a random part of up to half.
- A wrong chunk, another path's manifest and a list that isn't in rising order after `after` are unreadable replies. Nothing of such a reply is kept.
- Each manifest, each page of the list and each download of a batch has ten tries of its own, with waits that start again from the shortest. A backup's queries and uploads share ten, which start again with any progress.
- If a batch of chunks fails in one of those ways, other than by a 429, the next is half as large. Each good batch adds one chunk back. After such a failure of an upload, the server is asked again before anything is resent.
- A manifest or a download that uses up its tries leaves out just its file. So does a 400, 409, 413 or 422 for a manifest that's posted, and a 404 for a manifest or chunks that are fetched.
- A query, an upload or a page of the list that uses up its tries stops the run, and any other refusal stops it at once. That includes a 413 for a query or for a single chunk. For the upload of one, the user is told to lower `--chunk-size`.
- Only a file that's saved, restored or found right starts the count of five stuck files again. One that's left out for another reason neither counts nor starts it again.

### The journal
- A journal belongs to a server's address as it's written, apart from a closing slash, and not to a token. A second run with the same journal exits with 2, and doesn't wait.
- A journal knows its folder by its absolute path, with links resolved. A backup sets that once it has listed the folder, even an empty one, and it's on the disk before any request.
- A backup exits with 2 if it can't write its folder down, or can't find its absolute path, as on a Linux without /proc or for a path of 4,096 bytes or more. A run that exits with 2 leaves the remembered folder as it was, unless the disk fails both at writing the new one and at undoing that.
- A journal that has no folder, such as one from an earlier release, takes that of its next backup and keeps its chunks. A folder's line that's damaged is passed over, so the one before it counts, if there is one.
- A chunk that the server has lost isn't sent again until the journal is deleted. The server is expected to refuse the manifest, and the user is then told which journal to delete.

### Backing up
- Links, pipes, devices and a restore's work folders are passed over, with a warning that doesn't change the exit code.
- A manifest's path is relative to the folder. In a name that isn't UTF-8, each bad byte is sent as the character U+10FE00 plus that byte. So is each byte of such a character that's really in a name, so that no two names are sent alike.
- A file that can't be read, or changes under the run, is left out. One that only grows after it was first read is saved as it was then. A change is missed only if it keeps the size and the time, and is undone and made again in step with the two readings.
- A name that can't be looked up, or that's moved or deleted after it was listed, is left out with all that's under it. A run isn't a snapshot: it lists the folder twice before it reads any file, and what appears after that waits for the next run.
- "Sent" counts each chunk that this run uploaded and had confirmed, once, without retries or headers. "Skipped" counts the files' other confirmed bytes, including repeated chunks.

### Restoring
- The whole list is read before any file, also with `--only`. A closing slash on that option's path is ignored.
- A path isn't restored if it's absolute, has an empty, `.` or `..` part, or escapes its bytes in a way that no backup does. Nor is one that leads through a link, or through a work folder's name in any spelling.
- A file is left out if it can't be written, if its manifest's chunks don't run from 0 to its size, or if one of them is above 64 MiB. Folders that were made for it stay.
- "Fetched" counts each chunk that this run downloaded for a file, once, and "skipped" is the rest of its size. A file that isn't restored adds nothing to the totals.

### Replacing
- `--replace` keeps a file's read, write and execute bits, its group and its ACL, and its owner if the user may set that. It drops set-user-ID and set-group-ID bits. A file whose group matters and can't be kept isn't restored.
- Two hard links are two files, so replacing one leaves the other its old contents.
- The run's own journal isn't replaced, and nor is a file that can't be opened. Each is reported as not restored.
- A read error is any failure of a read that has no more exact reason, such as an input/output error. A file that gives one matches no backup, but it's read once more before it's taken not to match another spelling's. Its readable chunks are reused, apart from shifted ones near the error.
- Before `--replace` replaces a file, it gets the manifest of each other spelling of that name that was asked for. If one fails ten times, the file stays, since it may be right, and counts among the five that use up their tries. One that gets a 404, or whose chunks are flawed, matches no file.
- A file whose size, time or identity changes during its download is compared again when that ends. A save after that is replaced, or kept, even if it's right.

### Keeping old files
- A name for a kept file is taken if anything is there, or if the server lists it or a path under it, even outside `--only`. If the name would be too long, that's found before any chunk is fetched.
- What's kept is the file that's there when the download ends. It has its second name, on the disk, before it loses its first (rule 9), and neither is removed if the run fails in between.
- The kept file is the old one itself, so it still shares its contents with any other hard links. One that can't be linked, as on FAT or if it's another user's, is copied instead, and the copy gets its permissions and owner as a replacement does. If the copy meets a read error or fills the disk, the file can't be kept.
- A file that's saved anew while it's being kept, or edited while it's being copied, is reported as not restored. So is one whose kept name is taken just then. If a save comes in the instant before it's replaced, the newer version is kept too, and its line gives that name.
- On a disk that ignores case, a kept name can be that of a listed file in another case. The kept file is then replaced in its turn, and kept again.

### Unfinished work
- A work folder is any folder that's named `.chunkup-unfinished-` and 64 hex digits.
- If a file's backup has changed since its restore was cut short, what was fetched is reused as a replaced file's chunks are.
- If unfinished work gives a read error, the rest of it is copied, which takes room, and what can't be read is fetched again.
- All unfinished work on a file is removed once a restore has that file right. If the file or its kept copy fills the disk, only the work of restores from this address into this folder is removed. A restore that gets every file also removes the rest of their work, in the folder or under `--only`, which was for files that are no longer listed. If work can't be removed, there's a warning that doesn't change the exit code.
- Work records its depth below its restore's folder, so it's still that folder's if the folder is moved. An earlier release's work doesn't. It's carried on from, but stays if its file is no longer listed.
