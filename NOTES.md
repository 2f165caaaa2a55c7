# Notes

## Open questions
- **Is a stem's identifier unique across the fleet, or only on its machine?** We take it to be
  unique across the fleet, so that renaming a machine or copying a file to another can't count a
  tree twice. Machines that each number from 1 have to put their serial number in front.
- **May a later file correct a stem?** We take it that it may not. The species and volume that were
  counted first stand, and a file that disagrees is reported in the log.

## Rules that must always hold
1. No tree is counted twice, whichever files repeat it and whenever the worker restarts.
2. No tree is lost: every stem of a complete, readable file ends up in the totals, and stays there.
3. Nothing is counted from a file until all of it has arrived.
4. Two versions of a file are never spliced together.
5. A download resumes only from bytes that are confirmed as safely saved.
6. Stopping the worker loses none of the bytes that it has received.
7. A machine that's stalled or out of reach doesn't keep the others from being collected.
