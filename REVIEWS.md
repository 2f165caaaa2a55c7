# Reviews

## 2027-01-06, of 1b9075c

Three bugs. The first two keep a machine from being collected over HTTPS, and the third is slight.
None miscounted a stem, and each was seen with the built program and fake machines on real sockets.

### Bugs, worst first

**1. Over HTTPS, a slow link may never connect, whatever `--timeout` is.**
- Input: `sync --once --timeout 5m`, with an `https://` machine that lists one file of 1,000 stems
  (19,020 bytes). It has a certificate and an intermediate, both RSA 4096, under a root that's
  trusted by `SSL_CERT_FILE`. A relay passes its bytes on at 300 a second, ten times a second.
- Right answer: exit 0, with 1,000 stems. README.md says that `--timeout` is how long a link may be
  silent, and that a slow link gets through. This link is never silent.
- What it did: logged "can't list its files: the link failed: not sent, because its timeout, or the
  time for connecting and the TLS handshake … ran out first" at each try. It gave up after 74 s,
  with exit 1 and no stems. A machine on a fast link that waits 12 s before it answers each
  connection fails in the same way. Both are collected over `http://`.

**2. Over HTTPS, a slow but steady download is taken for a stalled one, and never gets anywhere.**
- Input: the same machine at 500 bytes a second, and `sync --once` with the default `--timeout`.
- Right answer: exit 0, with 1,000 stems, for the same reason. Over `http://` that takes 39 s.
- What it did: logged "the body stalled" and asked for `bytes=0-19019` again, five times. The link
  carried 114 KB for a file of 19 KB, and the run gave up after 253 s, with exit 1 and no stems.
  The log does hint at the reason, and `--timeout 5m` gets this one through.

**3. A slow error answer holds a slot for longer than NOTES.md allows.**
- Input: `sync --once --slots 1 --timeout 45s`, with two machines. One answers its fetch with a 500,
  whose body of 5,000 bytes comes at one a second. The other is healthy.
- Right answer: the healthy one has its turn within 150 s, "a minute plus twice `--timeout`".
- What it did: kept it waiting for 180 s.

### For the owner to decide
Each of these was tried. They follow from what README.md or NOTES.md says, but could cost money.

- **A running worker adds to a ledger that has lost receipts.** Restore a `ledger/` with receipt 1
  under a worker that has saved 2, and it saves the next file as 3. Deleting `receipt-count.json`,
  as README.md says, then doesn't help: `totals` and `sync` still exit with 3, for the gap. Should
  the worker notice, or README.md say to stop it before a restore?
- **A rejected file's warning goes when its name is used again.** `today.csv` has two good rows and
  a bad one. The next day's `today.csv` has other stems. `--once` then exits with 0 and `close` is
  silent, though the two were never counted. Yet a rejected file that's deleted and sent again under
  another name is still warned of, when all its stems are counted.
- **`close` doesn't warn of files that never arrived.** With a file over `--max-file-size`, or one
  that grows faster than it downloads, it prints the lower figures and no warning.
- **A closed period's figures can change unnoticed.** A volume that's edited in a receipt took a
  closed period from 5 to 10 m³, with exit 0. So did putting lost files back after going on without
  them (3 to 6 m³), which README.md warns against.
- **Restoring the whole data folder reopens a period without a word.** The next `close` prints the
  same stems to be paid for again.
- **Two machines that both number from 1 lose the second one's trees.** `--once` exits with 0, and
  `close` has no row for that machine. Only the worker's log hints at it.
- **One tree under two spellings counts twice,** as with a no-break space or a byte-order mark on its
  identifier. So does `=A1` if the output of `stems`, where it's `'=A1`, is served as a file.
- **Ditto marks can hide a stem.** With a lone `"` in an ignored column of two rows running, the
  second row is read as part of the first one's cell. That's valid CSV, so nothing warns of it.
- **A whole download can be lost.** After a kill between its last byte and its receipt, it's thrown
  away uncounted if the machine has since deleted the file.

### Tried, and found right
- Files: byte-order marks, line endings, stray quotes, repeated headers, odd volumes, cells like
  formulas, and 34 odd names, of up to 255 bytes. Odd arguments to `correct`.
- Machines: resets, short answers, answers with no length, wrong bytes, trickled headers and chunks,
  and 300 stalled machines at the same address as a good one. Repeated signals during a stall.
- 100 s of growing files and broken links, with 236 kills and stops, beside 52 closings, 2,079
  corrections and constant reports. All 4,750 stems matched a model, and no closed period changed.
- Each kind of ledger file cut at every byte (exit 3), a linked data folder (works), links out of it
  (exit 3), and a full or closed output (exit 3).
- Sizes: 128 MiB of the shortest rows, which is 14.9 million stems, took 21 s and 4.7 GB. Two million
  species took 4 s to report, and 200,000 receipts in 2,000 periods took 3 s.

Not tried: real power cuts and a full disk.

## 2027-01-06, a second review, of 5987816

Three more bugs. The first two keep a small file that's still growing from being collected, and the
third is slight. None miscounted a stem. Each was seen with the built program and fake machines on
real sockets. The code is the same as at the review above, whose bugs weren't tried again.

### Bugs, worst first

**1. Slow or stalled machines keep a healthy one from being collected while it's felling.**
- Input: `north` answers each request in 0.3 s, and lists one file, `today.csv`. That starts with 10
  stems (200 bytes), and gains one every 45 s. Eight other machines each list a file of 1.8 MB, and
  send 2,000 bytes a second. Run `sync --interval 10s` or `sync --once`, with the default four slots.
- Right answer: `north`'s stems are counted when its turn comes. NOTES.md says that other machines
  slow it down, "but can't stop" it (rule 7). It only excuses a file that "changes faster than it
  downloads", and this one downloads 150 times faster than it changes.
- What it did: asked for the file about two minutes after each listing, and logged "the file has
  changed on the machine" each time. The worker had no stems when it was stopped after 700 s, and
  `--once` gave up on `north` after 600 s. With twelve machines that list a file and then stall, in
  place of the eight, `--once` also gave up on `north`, and ended with exit 1 and no stems. Beside
  the eight, `--slots 9` collects it in under 2 s.

**2. A large file that keeps changing holds up a small one on the same machine.**
- Input: one machine, on an unbroken link of 2,000 bytes a second, lists `season.csv` (10,000 stems,
  180 KB) and then `today.csv` (10 other stems, 200 bytes). Each gains a stem every 45 s. Run
  `sync --interval 10s` or `sync --once`.
- Right answer: `today.csv` is counted, though `season.csv` has to wait until it settles. README.md
  says that "a file that keeps changing or failing doesn't hold up the machine's others".
- What it did: spent a minute on `season.csv` at every visit, and then logged that both files had
  changed. The worker had no stems after eight visits and 540 s. `--once` gave up after 323 s, with
  exit 1 and no stems. Listed alone, `today.csv` is collected at once.

**3. The message about lost periods leaves out the newest, if there are many.**
- Input: back up `ledger/`, close 100 daily periods from `2027-01-01` to `2027-04-10`, put the backup
  in place of `ledger/`, and run `totals`.
- Right answer: exit 3, naming all 100. README.md says that it names the lost periods, and the office
  needs them to allow for what was already paid.
- What it did: exited with 3, but named only 83, ending in `2027-03-24, 2027..."`. The others are
  only in `receipt-count.json`, which README.md then says to delete.

### For the owner to decide
Each of these was tried.

- **`sync` starts from nothing if the data folder is gone,** as when it's been moved or `--data` is
  mistyped. It makes a new one without a word, and exits with 0. The next `close` printed stems that
  were already paid for, at their uncorrected volumes. README.md gives exit 3 for a missing folder,
  but its first example needs `sync` to make one. Should a new folder have to be asked for?
- **A backup that's taken beside a busy `sync` can have a gap.** One of 30 copies by `cp -a` lacked
  a receipt but had a later one, though `cp` succeeded. Restored, it gives exit 3, and deleting the
  count doesn't help with a gap. Should README.md say to run `totals` on each backup?
- **A row of sums counts as a tree.** `Total,pine,1.0` under rows of 0.4 and 0.6 made 3 stems and
  2 m³, with no warning. `correct` can take its volume to 0, but it still counts as a stem.
- **Two machines may have the same address.** With `north` and `south` at one address, `--once`
  exited with 0, and `close` gave all 600 stems to `south`. Nothing can move them to the right
  contractor afterwards. Should the list be refused, as it is for a repeated name?
- **A stray file can make `--once` give up on a good one.** Over a link where two fetches in three
  fail, a file of 180 KB was collected in 81 s. With a `.DS_Store` listed too, the run counted five
  visits "in which a file went wrong", and gave up after 19 s, while bytes were still coming.
- **One bad entry in a listing keeps out all of that machine's files,** as with `"version": null`.
  That's logged, and `--once` exits with 1. A bad name only keeps out its own file.
- **`--slots` doesn't bound memory.** Thirty machines that each listed the same file of 132 MB, with
  130,000 stems, took 3.5 GB with `--slots 1`. One machine took 0.3 GB.
- **The `'` can also go inside a cell.** The stem `H1;-A` is printed as `H1;'-A`, which `correct`
  refuses as unknown. README.md only tells of one before the cell.

### Tried, and found right
- A full or failing disk: 720 runs of `sync`, `correct` and `close`, with errors such as ENOSPC, EIO
  and EMFILE injected by `strace` into one system call after another. None left the ledger damaged,
  or reported a success that it hadn't saved, and running the command again always finished the job.
- A disk that takes 50 ms to sync, with 40 machines: `correct` and `close` took 0.3 s, and a stop
  8 s. The ledger's lock held by another program for 12 s. A closed or full standard error.
- Connections that are kept alive, or closed without notice. Answers of 7 bytes, 1xx answers and
  stray bytes after a body. A redirect, a page of HTML or `{}` is never taken for an empty listing.
- Addresses with a path, a query or IPv6. An untrusted certificate, and one for another host, are
  refused. Extreme values of `--timeout`, `--interval`, `--slots` and `--max-file-size`.
- Upgrading under a running worker from before corrections, and from before periods, and README.md's
  steps for going on without a corrected stem's receipt, or without any ledger.
- Sizes: a listing of 40,000 files (212 s), 3,000 rejected files (all warned of), an identifier of
  120 MiB, 40 million columns, and 4.8 GB of output from `stems`.

Not tried: real power cuts, network file systems, proxies and slow name lookups.
