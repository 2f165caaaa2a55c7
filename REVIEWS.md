# Reviews

## 2027-01-06, of 1b9075c

Three bugs. The first two keep a machine from being collected over HTTPS, and the third is slight.
None miscounted a stem, and each was seen with the built program and fake machines on real sockets.

### Bugs, worst first

**1. Over HTTPS, a slow link may never connect, whatever `--timeout` is.**
- Input: `sync --once --timeout 5m`, with an `https://` machine that lists one file of 1,000 stems
  (19,020 bytes). It has a certificate and an intermediate, both RSA 4096, under a root that's
  trusted by `SSL_CERT_FILE`. A relay passes its bytes on at 300 a second, ten times a second.
- Right answer: exit 0, with 1,000 stems. README.md says that `--timeout` is how long a link may be
  silent, and that a slow link gets through. This link is never silent.
- What it did: logged "can't list its files: the link failed: not sent, because its timeout, or the
  time for connecting and the TLS handshake … ran out first" at each try. It gave up after 74 s,
  with exit 1 and no stems. A machine on a fast link that waits 12 s before it answers each
  connection fails in the same way. Both are collected over `http://`.

**2. Over HTTPS, a slow but steady download is taken for a stalled one, and never gets anywhere.**
- Input: the same machine at 500 bytes a second, and `sync --once` with the default `--timeout`.
- Right answer: exit 0, with 1,000 stems, for the same reason. Over `http://` that takes 39 s.
- What it did: logged "the body stalled" and asked for `bytes=0-19019` again, five times. The link
  carried 114 KB for a file of 19 KB, and the run gave up after 253 s, with exit 1 and no stems.
  The log does hint at the reason, and `--timeout 5m` gets this one through.

**3. A slow error answer holds a slot for longer than NOTES.md allows.**
- Input: `sync --once --slots 1 --timeout 45s`, with two machines. One answers its fetch with a 500,
  whose body of 5,000 bytes comes at one a second. The other is healthy.
- Right answer: the healthy one has its turn within 150 s, "a minute plus twice `--timeout`".
- What it did: kept it waiting for 180 s.

### For the owner to decide
Each of these was tried. They follow from what README.md or NOTES.md says, but could cost money.

- **A running worker adds to a ledger that has lost receipts.** Restore a `ledger/` with receipt 1
  under a worker that has saved 2, and it saves the next file as 3. Deleting `receipt-count.json`,
  as README.md says, then doesn't help: `totals` and `sync` still exit with 3, for the gap. Should
  the worker notice, or README.md say to stop it before a restore?
- **A rejected file's warning goes when its name is used again.** `today.csv` has two good rows and
  a bad one. The next day's `today.csv` has other stems. `--once` then exits with 0 and `close` is
  silent, though the two were never counted. Yet a rejected file that's deleted and sent again under
  another name is still warned of, when all its stems are counted.
- **`close` doesn't warn of files that never arrived.** With a file over `--max-file-size`, or one
  that grows faster than it downloads, it prints the lower figures and no warning.
- **A closed period's figures can change unnoticed.** A volume that's edited in a receipt took a
  closed period from 5 to 10 m³, with exit 0. So did putting lost files back after going on without
  them (3 to 6 m³), which README.md warns against.
- **Restoring the whole data folder reopens a period without a word.** The next `close` prints the
  same stems to be paid for again.
- **Two machines that both number from 1 lose the second one's trees.** `--once` exits with 0, and
  `close` has no row for that machine. Only the worker's log hints at it.
- **One tree under two spellings counts twice,** as with a no-break space or a byte-order mark on its
  identifier. So does `=A1` if the output of `stems`, where it's `'=A1`, is served as a file.
- **Ditto marks can hide a stem.** With a lone `"` in an ignored column of two rows running, the
  second row is read as part of the first one's cell. That's valid CSV, so nothing warns of it.
- **A whole download can be lost.** After a kill between its last byte and its receipt, it's thrown
  away uncounted if the machine has since deleted the file.

### Tried, and found right
- Files: byte-order marks, line endings, stray quotes, repeated headers, odd volumes, cells like
  formulas, and 34 odd names, of up to 255 bytes. Odd arguments to `correct`.
- Machines: resets, short answers, answers with no length, wrong bytes, trickled headers and chunks,
  and 300 stalled machines at the same address as a good one. Repeated signals during a stall.
- 100 s of growing files and broken links, with 236 kills and stops, beside 52 closings, 2,079
  corrections and constant reports. All 4,750 stems matched a model, and no closed period changed.
- Each kind of ledger file cut at every byte (exit 3), a linked data folder (works), links out of it
  (exit 3), and a full or closed output (exit 3).
- Sizes: 128 MiB of the shortest rows, which is 14.9 million stems, took 21 s and 4.7 GB. Two million
  species took 4 s to report, and 200,000 receipts in 2,000 periods took 3 s.

Not tried: real power cuts and a full disk.
