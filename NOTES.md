# Notes

## Open questions
- **What does the server's API look like?** SPEC.md names three calls and gives none of their formats, so this program defines its own.
- **What if the server loses a chunk that it had confirmed?** SPEC.md says that such a chunk is never sent again, so it isn't. The server is expected to refuse the manifest, and the user is then told to delete the journal.

## Rules that must always hold
1. Joining the chunks that a file's manifest lists gives back the file exactly.
2. Every chunk is between the minimum and the maximum size, except that a file's last one may be smaller.
3. The hash that was rolled up to a window equals the hash of just that window's bytes, so an edit changes only the chunks near it.
4. A chunk that the journal records as confirmed is never sent again.
5. A file's manifest is posted only after the server has confirmed every chunk in it.
6. The server never gets requests faster than its rate.
7. A run never reports success when a file wasn't backed up.
