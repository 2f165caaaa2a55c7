# Notes

## Rules that must always hold
1. No tree is counted twice, whichever files repeat it and whenever the worker restarts.
2. No tree is lost: every stem of a complete, readable file ends up in the totals, and stays there.
3. Nothing is counted from a file until all of it has arrived.
4. Two versions of a file are never spliced together.
5. A download resumes only from bytes that are confirmed as safely saved.
6. Stopping the worker loses none of the bytes that it has received.
7. A machine that's stalled or out of reach doesn't keep the others from being collected.
8. With a ledger that has lost receipts, corrections or closed periods, no command prints, fetches,
   corrects or closes anything, within the limit that README.md gives. A closed period's receipts
   and corrections have no such limit, and nor has a corrected stem's receipt.
9. No kill, power cut, failed save or command run beside another makes a whole ledger look damaged.
10. `sync --once` exits with 0 only if every file in each machine's last listing has been read and
    counted.
11. Every counted stem is in exactly one period, under the machine and file from which it was first
    counted. So both the periods and the machines add up to `totals`.
12. A closed period's figures and stems never change, whatever is collected, corrected or closed
    later.
13. A period is wholly closed or not at all, and its figures are only printed once it's safely
    saved. It has every open stem that was counted before `close` began, and never a part of one
    version's new stems.
14. A correction changes one stem's volume and nothing else.
15. A correction is wholly made or not at all, and is only printed once it's safely saved. No later
    file, restart, kill or power cut undoes it.
16. A stem in a good row of a file that has been read is counted or warned of, within the limit that
    README.md gives. Until it's counted, its row stays in the data folder. No stem counts from a
    rejected file.
17. A file that downloads much faster than it changes is collected, however long it waits for its
    turn. No more machines download at once than `--slots`, and changing files can't keep `--once`
    from ending.

## Other rules
- One wrong row rejects a whole file. It isn't fetched again until it changes, and until then
  `close` and every report warn that it isn't counted, whichever period they're about.
- A rejected version is replaced once another version of that machine's file has been read, even
  one that's rejected too. The file may then have both warnings. The earliest of its uncounted stems
  is the first in the oldest version. `sync` and `correct` don't warn of them.
- `--once` doesn't wait or retry for a rejected file. When it's done with a machine, even after a
  stop or giving up, it logs each rejected file in the last listing that it got, with the reason.
  Without `--once`, a rejection is only logged when it happens. It never makes `close` or a report
  fail.
- Stems stay counted when a later version leaves them out, or the machine deletes the file.
- The first reading of a stem stands, unless `correct` gives it another volume. A later file that
  disagrees about its species or volume is reported in the log. The log only knows of the
  corrections that were made before the worker started.
- A closed period's stem can be corrected to the volume that it already has, since that changes no
  figure. Like any other correction, it's saved.
- `correct` looks at the ledger first, so damage gives exit 3 even with a bad identifier or volume.
  It doesn't warn of rejected files.
- Species are compared as identifiers are, so `Pine` isn't `pine`. So are periods' names, so `Open`
  can be closed.
- `close` refuses a name that can't be a period's before it looks at the data folder. Otherwise
  damage comes first: it gives exit 3 even for a period that's unknown or already closed.
- A partial copy is thrown away when the machine's listing no longer has its version, or when its
  record or its checksum is wrong. That includes a whole one that a kill kept from being counted. A
  file that changes faster than it downloads is only collected once it settles.
- A machine holds a slot for one request, of at most 1 MiB or a minute plus twice `--timeout`, and
  then goes to the back of the line, unless a file is catching up. So stalled machines slow the
  others down, but can't stop them. A kill or a power cut loses at most one request's bytes.
- A file catches up, once in a visit, if it changed after more waiting than listing and downloading.
  Its machine keeps the slot and is listed again, which may take a minute longer than last time. It
  then makes requests for that name's new version for a minute, or for longer while it's on pace to
  finish in half the time that it had waited. If the file changes meanwhile, it gets one more such
  try. If one of those listings fails, that counts as a broken link.
- Such a listing is then the machine's last, so `--once` needs all of its files. It may therefore
  give up on a machine that has several growing files and long waits, though it has counted a
  version of each.
- Delays double from 2 s to 5 min, less a random part of up to half. After a broken link they start
  over if new bytes came. If only a file failed, the wait is never longer than `--interval`.
- `--once` gives up on a machine after five broken links with no new bytes between them, five
  visits in which a file went wrong, or five that each found a new or changed file while those that
  it first listed got no new bytes. Without it, the worker never gives up.
- After a broken link or a stop, a machine's files go on from where they were, even in a later run.
  A download that was getting bytes goes first, unless its file has changed. Then come the files
  that hadn't had their turn, and then the rest, as they're listed.
- A file isn't fetched if its name is empty, is over 255 bytes, starts with a dot, or has a slash, a
  backslash or a control character. That's logged as a failure. The same goes for a machine's name,
  which is refused at the start. Nor is a file fetched if a server might decode its name into
  something unsafe, as with `%2e%2e` or `a%00b`.
- A listing may have up to 16 MiB, and may take ten minutes, or twenty times `--timeout` if that's
  longer. After that it counts as a broken link.
- Machines have no share of the office's disk. Only one file's size is limited, so a machine with a
  great many files can fill it.
- Any failure of the office's disk ends the worker. An unreadable receipt, correction, period or
  `receipt-count.json` is damage, as a missing one is. So is a period or a correction that doesn't
  fit with the rest, as when two backups are mixed. The worker only looks for damage when it starts,
  but it ends if it later can't read `receipt-count.json`, since saving over that would forget the
  periods and corrections.
- A signal that comes while the worker is still opening the ledger ends it at once, with that
  signal's exit code. It has received nothing by then.
- Every machine may have a connection and a file open at once, whatever `--slots` is. Reaching the
  system's hard limit on open files ends the worker.
- The machines aren't sent any credentials, so an address with a user name or password is refused.
  The message for a wrong address names the machine and the part that's wrong, and never quotes it.
  Nor does the one for a shared address, which names the first two machines that have one.
