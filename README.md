# layout-moves

Checks that a Linux program still gets address randomization. It launches a build many times, waits
for each launch to settle, and matches the regions of its memory maps. It reports which address bits
vary, which regions stay fixed or move together, any code that can be written, and any protection
that was lost since the previous release.

## Running it

Build it with `stet release -o out/layout-moves`. These examples measure `sleep`, in place of your
service:

    out/layout-moves measure --save 1.0.json sleep 600
    out/layout-moves measure --baseline 1.0.json --save 1.1.json sleep 600
    out/layout-moves report 1.1.json --baseline 1.0.json
    out/layout-moves measure --baseline 1.0.json setarch -R sleep 600    # fails: nothing moves

Options go before the program. `-n` sets the number of launches (64), `--settle` how long the maps
have to stay the same (200ms), and `--timeout` how long a launch may take to get there (30s). If the
program pauses as it starts, make `--settle` longer than the pause. `--show-errors` shows its
standard error.

The program really runs, with your rights, one launch at a time, and has to keep running until it's
stopped. Reading its maps takes root if it changes its user or makes itself undumpable. The kernel
needs `CONFIG_PROC_CHILDREN`, as the usual distributions' have.

A report has a table like this for each program that the launch ran, followed by the regions that
couldn't be matched, and then the faults:

    server: 64 observations, not counting 256 workers with an inherited layout

    GROUP  VERDICT  PLACES  SHOWN   VARYING BITS  REGION
    -      FIXED    1       0 bits  none          executable
    1      moves    64      6 bits  12-30         [heap]
    2      moves    64      6 bits  12-39         /usr/lib/x86_64-linux-gnu/libc.so.6
    2      moves    64      6 bits  12-39         [vdso]
    3      moves    64      6 bits  12-33         [stack]

Regions in one group keep a constant distance. PLACES counts the different addresses, and SHOWN is
that number in bits. It's all that the sample shows, so 64 launches never show more than six.

| Exit code | Without a baseline | With one |
|-|-|-|
| 0 | Every matched region moves, and no code is writable | Nothing was lost |
| 1 | A region is fixed or keeps returning to one address, or code is writable | There's a new fault, known writable code has more mappings, a region has fewer bits or places, or regions that moved apart now move together |
| 2 | A bad option or file, or a launch that failed or didn't settle | The same |
| 3 | Under 8 launches, an unmatched region that's a library or seems fixed, or an address that regions take turns at | Under 32 launches on either side, or something that can't be compared |

A region that keeps its address while its name changes, as a file named after a process id may, is
listed as `memory with a changing name at 0x200000000`.

Writable code that the baseline had too is a loss if more than half of the launches have more
mappings of it than the baseline ever did:

    anonymous memory is writable and executable: 2 mappings, up from 1

Sizes aren't compared. So a known mapping that grows, or that the kernel merges with a new one, isn't
seen as a loss.

NOTES.md has the finer rules.

## What's proved

These are about maps that have already been read and divided into regions.

- However many workers there are, a region is measured at most once for each launch.
- The varying bits are exactly those that differed between launches. SHOWN is never more than the
  number of places supports.
- A matched region is called fixed exactly when there are 8 or more observations and it has one
  address in all of them. That's always a fault.
- Regions in one group keep a constant distance in every launch.
- A bit below either release's page size is never reported as lost.
- Without a baseline, no program passes with under 8 observations, with a matched region that's
  fixed, or with writable code that was found. A process with a writable and executable mapping
  always has such a finding. Gathering the findings of workers and launches is only tested.
- Without a baseline, no program passes if one address has a region in every observation, whatever
  its names. Such addresses are looked for on every run, apart from the matching. Whether the answer
  is a fault or a doubt is only tested.
- If the baseline had no faults, any fault fails the comparison.
- Given each launch's count of some writable code, it has increased exactly when more than half of
  the launches are above every count in the baseline. Counting the mappings, and reporting the
  increase as a loss, are only tested.

## What's only tested

- Reading /proc, deciding that a launch has settled, and stopping every process afterward.
- Dividing a map into regions, and telling workers from programs that were executed afresh.
- That every region is either matched or listed, and that every pair of regions with a constant
  distance shares a group.
- Recognizing a region by its address when its name, size or offset changes.
- That a release compared with itself has lost nothing, and that the number of workers changes no
  verdict.
- Finding code that's writable through a second mapping.
- Pairing programs and libraries across releases, and telling new faults from known ones.
- The thresholds for repeated addresses, lost bits and new ties. They're statistical, so a loss of
  one bit may be missed, and a false alarm is possible, though rare.
- The wording of the report, and saving a sample.

The scripts in test/ build real programs with known faults, and need a C compiler.
