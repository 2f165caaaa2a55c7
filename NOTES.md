# Notes

## Rules that must always hold
1. Every stem of a complete, readable file is counted exactly once, whichever files repeat it and
   whenever the worker restarts. It stays counted if a later version leaves it out, or the machine
   deletes the file.
2. Only a whole version of a file is counted. Nothing counts until all of it has arrived, and two
   versions are never spliced together.
3. A download resumes only from bytes that are confirmed as safely saved.
4. Stopping the worker loses none of the bytes that it has received.
5. No machine keeps the others from being collected, even if it's stalled or out of reach. A file
   that downloads much faster than it changes is collected, however long it waits. No more machines
   download at once than `--slots`.
6. `sync --once` exits with 0 only if every file in each machine's last listing has been read and
   counted. Changing files can't keep it from ending.
7. No stem counts from a rejected file. A stem in one of its good rows is counted from another file
   or warned of, within the limits that README.md gives. Until it's counted, its row stays in the
   data folder.
8. With a ledger that has lost receipts, corrections or closed periods, no command prints, fetches,
   corrects or closes anything, within the limits that README.md gives. A closed period's receipts
   and corrections have no such limit, and nor has a corrected stem's receipt.
9. No kill, power cut, failed save or command run beside another makes a whole ledger look damaged.
10. Every counted stem is in exactly one period, under the machine and file from which it was first
    counted. So both the periods and the machines add up to `totals`.
11. A closed period has every open stem that was counted before `close` began, and never a part of
    one version's new stems. Its figures and stems never change, whatever is collected, corrected or
    closed later.
12. A correction changes one stem's volume and nothing else.
13. A closing or a correction is wholly made or not at all, and is only printed once it's safely
    saved. No later file, restart, kill or power cut undoes it.

## Other rules

### Stems and periods
- A later file that disagrees about a counted stem's species or volume is reported in the log.
- Species are compared as identifiers are, so `Pine` isn't `pine`. So are periods' names, so `Open`
  can be closed.
- A closed period's stem can be corrected to the volume that it already has, since that changes no
  figure. Like any other correction, it's saved.

### Rejected files
- A rejected file isn't fetched again until it changes, and `--once` doesn't wait or retry for it.
- The worker logs a rejection when it happens. When `--once` is done with a machine, even after a
  stop or giving up, it also logs each rejected file in the last listing, with the reason.
- Only `close` and the reports give the ledger's warnings. They give them all, whichever period
  they're about, and still succeed.
- A rejected version is replaced once another version of that machine's file has been read, even
  one that's rejected too. The file may then have both warnings. The earliest of its uncounted stems
  is the first in the oldest version.

### Downloads
- A machine holds a slot for one request, and then goes to the back of the line, unless a file is
  catching up. A request has at most 1 MiB, which is the most that a kill or a power cut loses of a
  download. It takes at most a minute plus twice `--timeout`, but an error answer that trickles can
  take four times `--timeout`, which is 180 s at `--timeout 45s`.
- A file catches up, once in a visit, if it changed after more waiting than listing and downloading.
  Its machine keeps the slot and is listed again, which may take a minute longer than last time. It
  then makes requests for that name's new version for a minute, or for longer while it's on pace to
  finish in half the time that it had waited. If the file changes meanwhile, it gets one more such
  try. If one of those listings fails, that counts as a broken link.
- After a broken link or a stop, a machine's files go on from where they were, even in a later run.
  A download that was getting bytes goes first, unless its file has changed. Then come the files
  that hadn't had their turn, and then the rest, as they're listed.
- A partial copy is thrown away when the machine's listing no longer has its version, or when its
  record or its checksum is wrong. That includes a whole one that a kill kept from being counted.
- A file isn't fetched if its name is empty, is over 255 bytes, starts with a dot, or has a slash, a
  backslash or a control character. That's logged as a failure. The same goes for a machine's name,
  which is refused at the start. Nor is a file fetched if a server might decode its name into
  something unsafe, as with `%2e%2e` or `a%00b`.
- A listing may have up to 16 MiB. One that runs out of time counts as a broken link.
- The machines aren't sent any credentials, so an address with a user name or password is refused.
  No message quotes an address. It names the machine and the part that's wrong, or the first two
  machines that share one.

### Retries
- Delays double from 2 s to 5 min, less a random part of up to half. After a broken link they start
  over if new bytes came. If only a file failed, the wait is never longer than `--interval`.
- `--once` gives up on a machine after five broken links with no new bytes between them, five
  visits in which a file went wrong, or five that each found a new or changed file while those that
  it first listed got no new bytes. Without it, the worker never gives up.
- A listing that's made to catch up is then the machine's last, so rule 6 applies to it. `--once`
  may therefore give up on a machine that has several growing files and long waits, though it has
  counted a version of each.

### Trouble at the office
- An unreadable receipt, correction, period or `receipt-count.json` is damage, as a missing one is.
  So is a period or a correction that doesn't fit with the rest, as when two backups are mixed.
- Damage comes first, so it gives exit 3 even with a bad identifier or volume, or a period that's
  unknown or already closed. But `close` refuses a name that can't be a period's before it looks at
  the data folder.
- Any failure of the office's disk ends the worker. So does a `receipt-count.json` that it can no
  longer read, since saving over that would forget the periods and corrections.
- Machines have no share of the office's disk. Only one file's size is limited, so a machine with a
  great many files can fill it.
- Every machine may have a connection and a file open at once, whatever `--slots` is. Reaching the
  system's hard limit on open files ends the worker.
- A signal that comes while the worker is still opening the ledger ends it at once, with that
  signal's exit code. It has received nothing by then.
