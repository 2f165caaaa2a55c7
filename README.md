# harvest

A forestry office runs harvest to find out how much each of its machines has felled, and so what to
pay for. It downloads the machines' production files over unreliable links, and counts each felled
tree, or *stem*, once. It resumes a broken download, and starts over if the file has changed. The
office can correct a misread volume, and then close a *period*, which fixes its figures for good.

## From collecting to paying

These steps run as shown, from the project's top, if `tmp/data` isn't there yet.

**1. Collect the files.** This builds the program, starts a fake machine whose spruce was misread as
8 m³, and collects its file. `sync` makes the data folder, and logs to standard error.

```sh
stet build
mkdir -p tmp/north
printf 'stem,species,volume\nH1-1,pine,0.412\nH1-2,spruce,8\n' > tmp/north/monday.csv
echo '{"machines": [{"name": "north", "url": "http://127.0.0.1:8701"}]}' > tmp/machines.json
timeout 60 python3 test/machine.py tmp/north 8701 &
sleep 1
tmp/main sync --data tmp/data --machines tmp/machines.json --once
```

Check that it exits with 0, because no later step warns of a file that hasn't arrived. Then look at
the new stems, which start in the period `open`. Every report is CSV, in cubic meters.

```sh
tmp/main totals --data tmp/data --period open
```
```csv
species,stems,volume
pine,1,0.412
spruce,1,8.000
,2,8.412
```

**2. Correct any misread volume.** A stem's first reading stands, so a mended file won't do this.
Do it before you close, since a closed period's misreadings have to be settled outside the program.

```sh
tmp/main correct --data tmp/data --stem H1-2 --volume 0.8
```
```csv
stem,old_volume,new_volume
H1-2,8.000,0.800
```

**3. Close the period.** This takes all of the open stems, and prints the figures to pay by. A stem
belongs to the machine and file from which it was first counted. Dates play no part, so a late
file's new stems go in the next period.

```sh
tmp/main close --data tmp/data --period 2027-01
```
```csv
machine,species,stems,volume
north,pine,1,0.412
north,spruce,1,0.800
north,,2,1.212
,,2,1.212
```

**4. Report on it.** `stems` lists what's behind the figures, in the order counted, and `periods`
adds up each period. `totals --period 2027-01 --by machine` would print the figures above again.

```sh
tmp/main stems --data tmp/data --period 2027-01
tmp/main periods --data tmp/data
```
```csv
stem,species,volume,machine,file,period
H1-1,pine,0.412,north,monday.csv,2027-01
H1-2,spruce,0.800,north,monday.csv,2027-01
period,stems,volume
2027-01,2,1.212
open,0,0.000
,2,1.212
```

Last, [back up](#backups-and-recovery) `tmp/data/ledger/`. That's the *ledger*, which has a
*receipt* for each version of a file that was collected, and a file for each correction and period.

## What's proved and what's tested

The numbers are those of the rules in NOTES.md. The proofs take it that the disk keeps what was
synced, and that nobody edits the ledger. They don't say that the work ever succeeds. That's tested,
in simulations with kills, power cuts, failing disks, lost replies and commands that meet, and by
scripts that run the built program on real sockets with a million stems.

**Each tree counts once, and none is lost (1).** It's proved that each identifier is counted once,
by its first reading, that only a correction changes it, and that the totals are those of the
counted stems. Every entry in a listing is read, and a file is only passed over, or a machine called
collected, if there's a receipt for each version in question. A receipt has all of its file's new
stems, is saved after the file's copy and before they're counted, and never replaces another.
Joining a listing's pieces, reading a file's rows, where its copy goes, printing the totals, and
that only one machine records at a time are only tested.

**Only whole files of one version count (2).** The SHA-256 is checked on every download. It's proved
that the counted bytes have the checksum that their receipt names, and that bytes which have it
pass. Rejecting a file that ends in the middle of a row is only tested, as is throwing away the
partial copy of a changed file.

**A download resumes from confirmed bytes, and stopping loses nothing (3, 4).** It's proved that
every byte that a fetch returns is written after the confirmed ones, synced and then confirmed,
unless saving fails. A download opens at its confirmed size, or starts over if it's damaged, and is
fetched from there. No file is begun after a stop. It's only tested that the HTTP request and its
answer have that range, and that a stop makes a fetch return what it has and lets the disk finish.

**No machine or file holds up the others (5).** This is only tested, as are timeouts, delays, slots
and the refusal of a shared address. The tests have stalled machines, endless answers, slow HTTPS
links, and files that download ten times as fast as they change, behind up to twelve other machines.

**An unfinished run is noticed (6).** It's proved that `--once` only exits with 0 if each file in
the last listing of each machine that it visits was counted, and that nothing is fetched of a file
whose listed size is over the limit. It's only tested that it visits every machine, that it ends,
and that the limit is `--max-file-size`. So are the other exit codes and the messages.

**A rejected file's trees aren't forgotten (7).** It's proved that a rejection counts no stem, and
that the ledger keeps each good row whose stem isn't counted. Once the file is replaced, the list
behind its warning has every uncounted stem of those rows, and no counted one. Which rows are good,
that the list has nothing else, which stem is the earliest, and the printing are only tested.

**A lost ledger file is noticed (8, 9).** It's proved that loading takes every receipt, correction
and period, in order and as it was saved, or fails. It fails if it lacks one that
`receipt-count.json` counts, that a closed period needs, or that has a corrected stem. A save only
succeeds once that count includes it. A command never lowers the count that it read, raises it for
what isn't safely saved, or takes an unreadable one for none. It's only tested that commands raise
the count one at a time, and that a whole ledger never looks damaged.

**Each tree is paid for once (10, 11, 13).** It's proved that the reports work from a list that has
each stem once, with its first receipt's machine and file, in one period. Each figure is the sum of
its group, and the groups add up to the whole. Nothing that a command adds changes a closed period
that it has loaded. `close` saves at most one period, with a new name and all that it loaded, and
prints nothing until then. It's only tested which names are allowed, that each report picks, orders
and prints the right rows, that a later one agrees with `close`, and what a kill, a power cut or a
second run does to a closing. The reports are compared with a plain model.

**A correction changes one volume, and lasts (12, 13).** It's proved that a stem has the volume of
its latest correction, which changes nothing else. The ledger only refuses one for an unknown stem,
or that would change a closed period. `correct` saves at most one, with the stem and volume that it
read, and prints nothing until then. Reading those two, printing the row, what a kill or a power cut
does, and that a correction and a closing never miss each other are only tested.

The compiler and the prover check that only the functions that these proofs are about can add to the
ledger, change a volume, confirm bytes or write a file.

## The commands

Without `--once`, `sync` is a worker that keeps going until SIGTERM, SIGINT or SIGHUP, and then
saves what it has received. The other commands can run beside it, though its log won't know of a
correction until it's restarted.

| Option of `sync` | Default | Meaning |
|-|-|-|
| `--once` | | Exit when every machine is collected, or has been given up on |
| `--interval` | `5m` | How often to ask a machine for new files |
| `--slots` | `4` | How many machines download at once |
| `--timeout` | `30s` | How long a link may be silent. A whole listing gets twenty times this, and at least ten minutes |
| `--max-file-size` | `134217728` (128 MiB) | A file with more bytes is logged as a failure, and isn't fetched |

The reports change nothing, and cover every period unless you give `--period`. A period's name has 1
to 40 ASCII letters, digits or hyphens, doesn't begin with a hyphen, and can't be `open` or be used
twice. `correct` refuses an unknown stem, and another volume for one in a closed period. An open
stem can be corrected again, and the latest correction stands. Its file's copy stays as it was sent.

| Exit code | Meaning |
|-|-|
| 1 | A `--once` run left files behind, such as a rejected one |
| 2 | An option, the list of machines, a period or a correction was refused, and nothing changed |
| 3 | The data folder is full, damaged or in use by another worker, or it's missing for a command other than `sync` |

If two runs of `close` or `correct` meet, one may exit with 3 and say that it closed or corrected
nothing. If one is killed or fails, its work is wholly done or not at all. Either way, run it again,
and give `close` **the same name**. It either closes the period or says that it's already closed.

## The machines and their files

A machine runs a small web service:

- `GET /files` answers `{"files": [{"name": "monday.csv", "version": "…", "size": 52}]}`. A version
  is the SHA-256 of the file's contents, in lower-case hex.
- `GET /files/NAME`, with `Range: bytes=FIRST-LAST` and `If-Match: "VERSION"`, answers 206 with
  `ETag: "VERSION"` and a `Content-Range`. It may send fewer bytes than were asked for. It answers
  412 if the file has changed, and 404 if it's gone.

Each machine needs an address of its own, or one would be paid for the other's trees, so a list with
two at one address is refused. The case of the scheme and host, a default port and a path's last
slash make no difference, but another port, path or query is another address.

A production file is UTF-8 CSV that ends with a line break. It has the columns `stem`, `species` and
`volume`, and any others are ignored. A volume is in cubic meters, from 0 to 10,000, with at most
three decimals, in a file or in a correction.

**One wrong row rejects a whole file.** Every `--once` run then exits with 1 until the machine mends
or deletes it. `close` and the reports warn of it, and its stems go in a later period unless it's
mended first. If the machine uses the name again, they warn for as long as any stem in a good row of
a replaced version is uncounted:

    "north": today.csv was rejected and replaced, leaving 2 of its stems uncounted, starting with H1-1

A good row ends in a line break, and would be accepted alone under that file's header. It's kept as
`good_rows` in the receipt of the first rejected version that had it, which
`grep -l '"H1-1"' tmp/data/ledger/*` finds. To count those stems, have the machine list them in a
file of any name.

## Slow links

Setting up HTTPS gets `--timeout` or 25 s, whichever is less, so a link that needs longer can't
connect. And HTTPS delivers bytes in blocks of up to 16 KB, so the link seems silent until a whole
one has come. **Give a slow HTTPS link a `--timeout` of at least 17,000 divided by its bytes a
second.** That's 34 s at 500 bytes a second and 57 s at 300, so `--timeout 2m` leaves room for both.

If a file changes while it waits, for a slot or for its machine's other files, the worker asks for
its latest version. One that changes faster than it downloads has to wait until it settles.

`--once` has no deadline, so a machine that trickles a file can hold a run for days, and its lock
keeps out the next. To bound a run, put `timeout --preserve-status 2h` before it, which sends it
SIGTERM. It exits with 1 if it wasn't done. If stopping takes over 30 s, it ends as if it had
been killed.

## Backups and recovery

| Path in the data folder | What it holds |
|-|-|
| `ledger/` | The numbered receipts, and each `correction-NUMBER.json` and `period-NUMBER.json` |
| `receipt-count.json` | How many receipts and corrections `ledger/` has to have, and which periods |
| `files/MACHINE/NAME` | The latest readable version of each file |
| `rejected/MACHINE/NAME` | The latest version that arrived whole but couldn't be read |
| `partial/MACHINE/` | Downloads under way, how much of each is safely saved, and which file is next |

**Back up `ledger/`, and run `totals` on each backup,** with `--data` naming the folder that holds
it. One that's taken beside `sync` may have a gap.

**Stop the worker before a restore.** It only looks for damage when it starts, so it would go on
numbering its receipts, and leave a gap that deleting the count doesn't get past. Restore `ledger/`
and leave `receipt-count.json`, since no loss is noticed if an older count is restored too.

If the ledger has lost a receipt, a correction or a period, every command exits with 3 and does
nothing. It names the first missing file and the lost periods. Putting the files back mends it.

**To go on without the newest files, or all of them,** move `receipt-count.json` aside before the
next `sync` starts. Don't delete it, because a long message about lost periods is cut off (one gave
83 names of 100), and only that file has the rest. The step has a price:

- **It reopens a lost period's stems.** The next `close` takes them again, so they'll be paid for
  twice unless you allow for what was already paid.
- The totals lack the lost receipts' stems, unless a machine still lists them, and the lost
  corrections have to be made again.
- New files take the lost ones' numbers, so don't put those back afterwards.

It doesn't help with a gap, or while a closed period lacks any of its receipts or corrections. Nor
does it while a correction lacks its stem's receipt. If that can't be put back, delete that
correction's file and the later ones, and make them again.

A folder with no `receipt-count.json`, such as an older version's or a restored `ledger/` alone,
opens as it is. It's only guarded from its next `sync`, correction or closing. The same goes for a
file that's saved just before a kill, a power cut or a failed save.

## Upgrading

Upgrade the worker and the reports together, since a version from before `good_rows` takes this
one's receipts for damage. Coming from a version that had no `correct`, restart the worker before
the first `correct` or `close`. An older one that's still running takes the new count for damage and
exits with 3, and one from before there were periods drops them and the corrections from the count.

## Limits

These can lead to a wrong payment:

- **`sync` makes a missing data folder without a word,** so a mistyped `--data` can get stems paid
  for again.
- **A tree is known only by its identifier, which has to be unique across the fleet.** Two trees
  that share one count as one, so machines that each number from 1 have to put their serial number
  in front. Identifiers are compared exactly, apart from ASCII spaces and tabs around them, so a
  no-break space makes another tree.
- A row of sums counts as a tree, and ditto marks (`"`) in an ignored column can hide a row.
- The checksum is the machine's own, so a file that it lists while half written passes the check.
- Two names for one host aren't noticed, as with `localhost` and `127.0.0.1`.
- A ledger file that's edited, or swapped for another that fits, is believed, even if that changes a
  closed period.
- Once a rejected version is replaced, nothing warns of its wrong rows, of rows that aren't UTF-8,
  or of any row under a wrong header. Rows after broken quoting may be missed, and a rejection that
  was saved before receipts had `good_rows` leaves no such warning.

These can get in your way:

- One malformed entry in a listing keeps out all of that machine's files.
- A stray file such as `.DS_Store` makes `--once` exit with 1, and give up sooner on a poor link.
- In the CSV that's printed, what looks like a formula gets a `'` before it, so that a spreadsheet
  won't run it. That can be at the start of a cell, as in `'=A1`, or inside one, as in `H1;'-A`. The
  `'` isn't part of the identifier, species or name, so leave it out of `--stem`.
- `--slots` doesn't bound memory. Every counted stem is kept there, at 150 to 250 MB for each
  million, and so are rejected good rows. While it's read, a file of very short rows can take 30
  times its size. `correct`, `close` and each report read the whole ledger.

| Job | Time | Memory |
|-|-|-|
| Collecting a file of 5 million stems over loopback | 4 s | 1.7 GB |
| `correct`, `close` or a report, with 5.5 million stems | 2.5 to 4.5 s, and 1 to 2 s more with 100,000 corrections | up to 1.4 GB |
| `totals`, with 11 million rejected good rows | 5 s | 3.5 GB |
