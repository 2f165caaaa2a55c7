# harvest

Downloads production files from forest machines over unreliable links, and counts each felled tree
once. It resumes a broken download, and starts over if the file has changed. Closing a period
fixes its figures for each machine, so that each tree is paid for once. Until then, a misread volume
can be put right.

## Try it

Build it with `stet build`, which writes tmp/main. Then, with a fake machine:

    mkdir -p tmp/north
    printf 'stem,species,volume\nH1-1,pine,0.412\nH1-2,spruce,0.8\n' > tmp/north/monday.csv
    echo '{"machines": [{"name": "north", "url": "http://127.0.0.1:8701"}]}' > tmp/machines.json
    timeout 20 python3 test/machine.py tmp/north 8701 &

    tmp/main sync --data tmp/data --machines tmp/machines.json --once
    tmp/main totals --data tmp/data

`totals` prints CSV, in cubic meters, with a last row for all species. It can run beside `sync`.

    species,stems,volume
    pine,1,0.412
    spruce,1,0.800
    ,2,1.212

`sync` logs the running totals and each failure to standard error. It keeps going until SIGTERM,
SIGINT or SIGHUP, and then saves what it has received.

| Option | Default | Meaning |
|-|-|-|
| `--once` | | Exit when every machine is collected, or has been given up on |
| `--interval` | `5m` | How often to ask a machine for new files |
| `--slots` | `4` | How many machines download at once |
| `--timeout` | `30s` | How long a link may be silent. A whole listing gets twenty times this, and at least ten minutes |
| `--max-file-size` | `134217728` (128 MiB) | A file with more bytes is logged as a failure, and isn't fetched |

The exit code is 1 if a `--once` run left files behind, 2 for a wrong option, period, correction or
list of machines, and 3 if the data folder is full, damaged, missing or in use by another worker. A
rejected file is one that's left behind, so every `--once` run logs it and exits with 1 until the
machine mends or deletes it.

Setting up HTTPS gets `--timeout` or 25 s, whichever is less, so a link that needs longer can't
connect. And HTTPS delivers bytes in blocks of up to 16 KB, so the link seems silent until a whole
one has come. **Give a slow HTTPS link a `--timeout` of at least 17,000 divided by its bytes a
second.** That's 34 s at 500 bytes a second and 57 s at 300, so `--timeout 2m` leaves room for both.

Machines take turns at the slots. If a file changes while it waits, for a slot or for its machine's
other files, the worker asks for its latest version as soon as its turn comes. A file that changes
faster than it downloads has to wait until it settles.

`--once` has no deadline, so that a slow link gets through. A machine that trickles a file can hold
a run for days, and its lock keeps out the next. To bound a run, send it SIGTERM, as this does after
two hours. It saves what it has received, and exits with 1 if it wasn't done.

    timeout --preserve-status 2h tmp/main sync --data tmp/data --machines tmp/machines.json --once

## Closing a month

A stem belongs to the machine and file from which it was first counted, and starts in the period
`open`. Dates play no part, so a late file's new stems go in the next period.

1. Collect the last files, as above, and look at what's open. `close` and the reports all warn of
   rejected files, whose stems have to wait for a later period unless they're mended first.

       tmp/main totals --data tmp/data --period open --by machine

2. Close the period. `sync` can keep running. Once the period is safely saved, this prints the
   figures to pay by, and `totals --period 2027-01 --by machine` prints them again at any time.

       tmp/main close --data tmp/data --period 2027-01

       machine,species,stems,volume
       north,pine,1,0.412
       north,spruce,1,0.800
       north,,2,1.212
       ,,2,1.212

3. List the stems behind the figures, in the order counted.

       tmp/main stems --data tmp/data --period 2027-01

       stem,species,volume,machine,file,period
       H1-1,pine,0.412,north,monday.csv,2027-01
       H1-2,spruce,0.800,north,monday.csv,2027-01

4. Check that the period is there, and back up `tmp/data/ledger/`.

       tmp/main periods --data tmp/data

       period,stems,volume
       2027-01,2,1.212
       open,0,0.000
       ,2,1.212

Without `--period`, `totals` and `stems` cover every period. The reports change nothing, and can run
beside `sync`, `correct` and `close`.

In all of the CSV that's printed, a cell that looks like a formula, such as `=A1`, gets a `'` before
it, so that a spreadsheet won't run it. The `'` isn't part of the identifier, species or name, so
leave it out of `--stem`.

A name has 1 to 40 ASCII letters, digits or hyphens, and doesn't begin with a hyphen. `close` exits
with 2 for any other name, for `open` and for one that's already closed. So does a report for an
unknown period. If two `close` runs meet, one may exit with 3 and say that it closed nothing.

If `close` is killed or fails, the period is wholly closed or not at all. Run it again **with the
same name**, and it either closes the period or says that it's already closed.

## Rejected files

One wrong row rejects a whole file, and `close` and every report warn of it. If the machine then
uses the name again, they go on warning for as long as any stem in a good row of a replaced version
is uncounted:

    "north": today.csv was rejected and replaced, leaving 2 of its stems uncounted, starting with H1-1

A good row ends in a line break, and would be accepted alone under that file's header. Each one's
identifier, species and volume are kept as `good_rows`, in the receipt of the first rejected version
that had it. `grep -l '"H1-1"' tmp/data/ledger/*` finds that receipt. To count those stems, have the
machine list them in a file of any name.

**Only good rows are followed up.** So once a version is replaced, nothing warns of its wrong rows,
of rows that aren't UTF-8, or of any row under a wrong header. Rows after broken quoting may be
missed, and a rejection that was saved before receipts had `good_rows` leaves no such warning.

## Correcting a volume

A stem's first reading stands, so a mended file doesn't put a misread volume right. If `H1-2` had
come in as 8, and its period were still open, this would:

    tmp/main correct --data tmp/data --stem H1-2 --volume 0.8

    stem,old_volume,new_volume
    H1-2,8.000,0.800

That's printed once the correction is safely saved, and the reports and `close` then use the new
volume. The stem keeps its species, machine, file and place, and the copy of the file stays as it
was sent. A stem can be corrected again, and the latest correction stands. `sync` can keep running,
though its log won't know of the correction until it's restarted.

**Correct a stem before you close its period.** A closed period's figures never change, so `correct`
refuses to give one of its stems another volume. It exits with 2 and changes nothing, as it does for
an unknown stem, or a volume that a production file couldn't have. A closed period's misreadings are
settled outside the program.

If it meets a `close` or another `correct`, one may exit with 3 and say that it closed or corrected
nothing. If it's killed or fails, the correction is wholly made or not at all. Either way, run it
again.

## The machine's service

Each machine needs an address of its own, or one would be paid for the other's trees. So a list with
two at the same address is refused with exit 2. The case of the scheme and host, a default port and
a path's last slash make no difference, but another port, path or query is another address. **Two
names for one host aren't noticed,** as with `localhost` and `127.0.0.1`.

- `GET /files` answers `{"files": [{"name": "monday.csv", "version": "…", "size": 52}]}`. A version
  is the SHA-256 of the file's contents, in lower-case hex.
- `GET /files/NAME`, with `Range: bytes=FIRST-LAST` and `If-Match: "VERSION"`, answers 206 with
  `ETag: "VERSION"` and a `Content-Range`. It may send fewer bytes than were asked for. It answers
  412 if the file has changed, and 404 if it's gone.

A production file is UTF-8 CSV that ends with a line break. It has the columns `stem`, `species` and
`volume`, and any others are ignored. A volume is in cubic meters, from 0 to 10,000, with at most
three decimals.

**A stem's identifier has to be unique across the fleet,** so machines that each number from 1 have
to put their serial number in front. Identifiers are compared exactly, apart from ASCII spaces and
tabs around them. So a no-break space makes another identifier, which is counted as another tree.

## The data folder

| Path | What it holds |
|-|-|
| `files/MACHINE/NAME` | The latest readable version of each file |
| `rejected/MACHINE/NAME` | The latest version that arrived whole but couldn't be read |
| `partial/MACHINE/` | Downloads under way, each with a record of how much is safely saved, and a bookmark of whose turn is next |
| `ledger/` | A receipt for each collected version, with its new stems or a rejected one's good rows, a `correction-NUMBER.json` for each correction, and a `period-NUMBER.json` for each closed period. Back this up |
| `receipt-count.json` | How many receipts and corrections `ledger/` has to have, and which periods |

If the ledger has lost a receipt, a correction or a closed period, as when an older backup is
restored, every command exits with 3. It names the first file that's missing, and the lost periods
that `receipt-count.json` lists. Nothing is printed, fetched, corrected or closed. Putting the files
back mends it.

**To go on without the newest receipts, corrections or periods, or all of them,** delete
`receipt-count.json` before the next `sync` starts. The totals then lack the lost receipts' stems,
unless a machine still lists them, and the lost corrections have to be made again. New files take
the lost ones' numbers, so don't put those back afterwards.

**That step reopens a lost period's stems.** The next `close` takes them again, so they'll be paid
for twice unless you allow for what was already paid. And the step doesn't help while a closed
period lacks any of its receipts or corrections: every command exits with 3 until they're put back.
Nor does it while a correction lacks its stem's receipt. If that can't be put back, delete that
correction's file and the later ones too, and make them again.

A folder with no `receipt-count.json` opens as it is, and is only guarded from the start of its next
`sync`, or from its next correction or closing. That's one from an older version, or one that holds
only a restored `ledger/`. A receipt, a correction or a period that's saved just before a kill, a
power cut or a failed save may wait until then too. Nor is a loss noticed if an older count is
restored with the ledger, so restore `ledger/` and leave the count.

When you upgrade from a version that had no `correct`, restart the worker before the first `correct`
or `close`. Older versions take this one's count for damage, so one that's still running exits with
3, and one from before there were periods drops them and the corrections from the count.
A version from before `good_rows` takes this one's receipts for damage, so upgrade the worker and
the reports together.

Every counted stem is kept in memory, at 150 to 250 MB for each million. A file of five million
stems took 4 s and 1.7 GB to collect over loopback. While it's read, a file of very short rows can
take 30 times its size. `correct`, `close` and each report read the whole ledger, which for 5.5
million stems took 2.5 to 4.5 s and up to 1.4 GB. With 100,000 corrections, it took 1 to 2 s more.
Rejected good rows are kept in memory too. With 11 million, `totals` took 5 s and 3.5 GB.

## What's proved and what's tested

The numbers are those of the rules in NOTES.md. Three limits apply throughout:
- A tree is known only by its identifier. Two trees that share one count as one, and a tree that's
  spelled in two ways counts as two.
- The ledger's files have to stay as they were saved. One that's edited, or swapped for another
  that fits, is believed, even if that changes a closed period.
- The proofs take it that the disk keeps what was synced, and don't say that the work ever succeeds.
  That's tested, in simulations with kills, power cuts, failing disks and lost replies, and by
  scripts that run the built program on real sockets with a million stems.

**Each tree counts once, and none is lost (1).** Proved:
- Each identifier is counted once, by its first reading, even if one file has it twice. A counted
  stem is never dropped, and only a correction changes it.
- The total count and volume, and those of each species, are exactly those of the counted stems.
- A file's receipt has every stem that was read from it and that the ledger didn't have yet. It's
  saved after the copy of the file, and before its stems are counted. It never replaces another.
- A receipt reads back as it was saved. Loading the ledger counts every receipt up to the highest
  number in its folder, and nothing else, or it fails.
- The files that are read from a listing are exactly the entries in its JSON, with none dropped or
  altered.
- A listed file is only passed over if that version of it has a receipt. A machine is only called
  collected once each file that it listed has one, which may say that the file was rejected.

Only tested: joining the pieces of a listing as they arrive, reading a file's rows, where its copy
goes, printing the totals, that a file that keeps changing or failing doesn't hold up the machine's
others, and that the machines take turns to record their receipts in the one ledger.

**A rejected file's trees aren't forgotten (7).** Proved:
- A rejection's receipt counts no stem. It has each good row that was read from the file, unless
  that stem is counted or the ledger already has that row for that file.
- The ledger keeps every such row. Once a file has a later receipt, the list behind its warning has
  every uncounted stem of those rows, and no counted one.

Only tested: which rows are good, that the list has nothing else, which stem is the earliest, and
printing the warning. Those are compared with plain models, on generated files and versions.

**Lost ledger files and unfinished runs are noticed (6, 8, 9).** Proved:
- Loading the ledger fails if it lacks a receipt, correction or period that `receipt-count.json`
  counts. It also fails if a closed period lacks any of its own, or a corrected stem is missing.
- That count reads back as it was saved, and an unreadable one isn't taken for a missing one.
- Saving a receipt, a correction or a period only succeeds once the count includes it. `sync` brings
  the count up to date when it starts, and so do `correct` and `close` when they succeed.
- A command never lowers the count that it read, or raises it to include what isn't safely saved.
- `--once` only exits with 0 if every file in the last listing of each machine that it collects
  from has a receipt for that version, which isn't for a rejection.

Only tested: that it collects from every machine in the list, the other exit codes, the messages,
that the commands take turns to raise the count, and that a whole ledger never looks damaged. That's
tried with a kill, a power cut, a failing disk and another command at each step of a `sync`, a
`correct` or a `close`.

A running worker doesn't notice a loss from the ledger. And `close` and the reports don't warn of
files that haven't arrived, so go by the exit code of `sync --once` for that.

**Each tree is paid for once (10, 11, 13).** Proved:
- The reports work from a list that has each counted stem once, in the order counted. A stem has the
  machine and file of its first receipt, and is in the first period that was closed with that
  receipt, or else in `open`. Asking for a period gives exactly its stems.
- Each figure is the sum of the listed stems in its group, and the groups add up to the whole list.
  For all periods together, that's the grand total.
- Once a command has loaded a closed period, no receipt, correction or period that it adds changes
  that period's stems, or their species, volume, machine or file.
- A period reads back as it was saved, and loading takes every period in the folder, in order, or it
  fails.
- `close` saves at most one period, with a new name and every receipt and correction that it loaded,
  and never over another. It syncs the ledger's folder first, and prints no figures until the period
  is saved.

Only tested: that a later report gives the same figures as `close` printed, which names are allowed,
that each report picks the right period and groups, the order and printing of its rows, and what a
kill, a power cut or a second run does to a closing. The reports are compared with a plain model, on
generated files, corrections and closings.

**A correction changes one volume, and lasts (12, 13).** Proved:
- A correction gives its stem the new volume, and changes no other stem, and no stem's species,
  machine, file, period or place. The sums above still hold. The ledger only refuses one whose stem
  isn't counted, or that would change a closed period's volume.
- A stem has the volume of its latest correction, whatever receipts come before or after.
- `correct` saves at most one correction, with the stem and volume that it read, and never over
  another. It saves none if it refuses, and prints no row until the correction is saved. The old
  volume that it finds is the one in the ledger that it loaded.
- A correction reads back as it was saved, and loading applies every correction in the folder, in
  order, or it fails.

Only tested: reading the identifier and the volume, printing the row, what a kill or a power cut
does to a correction, and that a correction and a closing that meet never miss each other.

**Only whole files of one version count (2).** The SHA-256 is checked on every download. It's
proved that the bytes that are counted have the checksum that their receipt names, and that bytes
which have it pass the check. That keeps out an unfinished or spliced download. But the checksum is
the machine's own, so a file that it lists while half written passes too. Rejecting one that ends in
the middle of a row is only tested, as is throwing away the partial copy of a changed file.

**A download resumes from confirmed bytes (3).** Proved:
- New bytes are written right after the confirmed ones, in their own version's file, and are synced
  before their size is saved. That size reads back the same.
- A download opens at the saved size, with anything after it cut off. It starts over if there's no
  readable record, or there are fewer bytes than it says.
- Each fetch is for the bytes from the confirmed size on.

Only tested: that the HTTP request asks for that range, and that an answer with another is refused.

**Stopping loses nothing (4).** It's proved that all the bytes that a fetch returns are confirmed,
unless saving them fails, and that the worker looks for a stop before it begins a file. It's only
tested that a stop makes a fetch return what it has, and that it doesn't interrupt the work on the
disk. If stopping takes over 30 s, the worker ends as if it had been killed.

**A stalled machine doesn't stop the others, and a growing file gets through (5, 6).** This is only
tested, as are timeouts, delays, slots and the refusal of a shared address. The tests have more
stalled machines than slots, answers and listings that never end, and slow HTTPS links. They draw
files that download ten times as fast as they change, behind up to twelve other machines. It's
proved that nothing is fetched of a file whose listed size is over the limit. That the limit is
`--max-file-size`, and that a `--once` run ends, are only tested.

The compiler checks that only the functions that these proofs are about can add to the ledger,
change a volume, confirm bytes or write a file.
