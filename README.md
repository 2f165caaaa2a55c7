# harvest

Downloads production files from forest machines over unreliable links, and counts each felled tree
once. It resumes a broken download, and starts over if the file has changed.

## Try it

Build it with `stet build`, which writes tmp/main. Then, with a fake machine:

    mkdir -p tmp/north
    printf 'stem,species,volume\nH1-1,pine,0.412\nH1-2,spruce,0.8\n' > tmp/north/monday.csv
    echo '{"machines": [{"name": "north", "url": "http://127.0.0.1:8701"}]}' > tmp/machines.json
    timeout 20 python3 test/machine.py tmp/north 8701 &

    tmp/main sync --data tmp/data --machines tmp/machines.json --once
    tmp/main totals --data tmp/data

`totals` prints CSV, in cubic meters, with a last row for all species. It can run beside `sync`.

    species,stems,volume
    pine,1,0.412
    spruce,1,0.800
    ,2,1.212

`sync` logs the running totals and each failure to standard error. It keeps going until SIGTERM,
SIGINT or SIGHUP, and then saves what it has received.

| Option | Default | Meaning |
|-|-|-|
| `--once` | | Exit when every machine is collected, or has been given up on |
| `--interval` | `5m` | How often to ask a machine for new files |
| `--slots` | `4` | How many machines download at once |
| `--timeout` | `30s` | How long a link may be silent |

The exit code is 1 if a `--once` run left files behind, 2 for a wrong option or list of machines,
and 3 if the data folder is full, damaged, missing or in use by another worker.

## The machine's service

- `GET /files` answers `{"files": [{"name": "monday.csv", "version": "…", "size": 52}]}`. A version
  is the SHA-256 of the file's contents, in lower-case hex.
- `GET /files/NAME`, with `Range: bytes=FIRST-LAST` and `If-Match: "VERSION"`, answers 206 with
  `ETag: "VERSION"` and a `Content-Range`. It may send fewer bytes than were asked for. It answers
  412 if the file has changed, and 404 if it's gone.

A production file is UTF-8 CSV that ends with a line break. It has the columns `stem`, `species` and
`volume`, and any others are ignored. **A stem's identifier has to be unique across the fleet.** A
volume is in cubic meters, from 0 to 10,000, with at most three decimals.

## The data folder

| Path | What it holds |
|-|-|
| `files/MACHINE/NAME` | The latest readable version of each file |
| `rejected/MACHINE/NAME` | The latest version that arrived whole but couldn't be read |
| `partial/MACHINE/` | Downloads under way, each with a record of how much is safely saved |
| `ledger/` | A receipt for each collected version, with its new stems. Back this up |

Every counted stem is kept in memory, at 150 to 250 MB for each million. A file of five million stems
took 4 s and 1.7 GB to collect over loopback.

## What's proved and what's tested

Proved:
- Whatever stems are added to the tally, each identifier counts once, none is left out, and one
  that's counted is never dropped or changed. The total count and volume, and those of each species,
  are exactly those of the counted stems. Reading files and receipts, and printing, are only tested.
- The worker only counts a file's stems after their receipt is saved, and only saves the receipt
  after its copy of the file.
- New bytes are written right after the confirmed ones, and synced before they're confirmed. That a
  restart resumes from there is only tested.

Checked on every download: the file's SHA-256 has to match its version. It's proved that only bytes
that passed this check are counted. That's what keeps out an unfinished or spliced file, even from a
machine that misbehaves.

Only tested: resuming, starting over, timeouts, delays, slots and stopping, against fake machines.
Simulations add kills, power cuts, failing disks and lost replies, and a script runs the built
program on real sockets with a million stems.
