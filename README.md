# layout-moves

This tool checks that a Linux program still gets address randomization, the protective shuffling of
its memory at each launch. A release team runs it before a rollout. It launches a build many times,
and reports the regions of memory that stay fixed or move together, any code that can be written,
and any protection that was lost since the previous release.

## Measuring a build, and comparing the next

Build the tool, measure a program, and save the sample. In these examples, `sleep 600` stands for
your service, and each measurement takes about 15 seconds.

    stet release -o out/layout-moves
    out/layout-moves measure --save 1.0.json sleep 600

Measure the next build with that sample as its baseline. `report` does the same for a sample that
you have already saved.

    out/layout-moves measure --baseline 1.0.json --save 1.1.json sleep 600
    out/layout-moves report 1.1.json --baseline 1.0.json

Those pass. To see a failure, turn the program's randomization off:

    out/layout-moves measure --baseline 1.0.json setarch -R sleep 600

The program really runs, with your rights, one launch at a time, and has to keep running until it's
stopped. Options go before its name. `-n` sets the number of launches (64), `--settle` how long its
memory maps have to stay the same before they're read (200ms), and `--timeout` how long a launch may
take to get there (30s). `--show-errors` shows its standard error.

### Reading the report

Each program that the launches ran gets a table. This one is from the first example, and your
machine may have other rows and bits.

    sleep: 64 observations

    GROUP  VERDICT  PLACES  SHOWN   VARYING BITS  REGION
    1      moves    64      6 bits  12-41         executable
    2      moves    64      6 bits  12-41         [heap]
    3      moves    64      6 bits  12-39         anonymous memory, rw-p, 12 KiB
    3      moves    64      6 bits  12-39         /usr/lib/x86_64-linux-gnu/libc.so.6
    3      moves    64      6 bits  12-39         anonymous memory, rw-p, 8 KiB
    3      moves    64      6 bits  12-39         [vvar]
    3      moves    64      6 bits  12-39         [vvar_vclock]
    3      moves    64      6 bits  12-39         [vdso]
    3      moves    64      6 bits  12-39         /usr/lib/x86_64-linux-gnu/ld-linux-x86-64.so.2
    4      moves    64      6 bits  12-33         [stack]

- An observation is one launch of the program, together with any workers that it forked.
- Regions in one GROUP keep a constant distance, so the address of one gives away the others. That
  isn't a fault, since Linux loads libraries side by side.
- The VERDICT says whether a region `moves`, is `FIXED`, or `REPEATS` one address more often than
  chance explains. With under 8 observations, it's `too few`.
- PLACES counts the different addresses, and SHOWN is that number in bits. That's all that the
  sample shows, so 64 launches never show more than six.
- VARYING BITS are the bits of the address that were seen as both 0 and 1.

Below the table come the regions that couldn't be matched from one launch to the next, and then the
findings. A **fault** is a region that's fixed or repeats, or code that can be written. A **doubt**
is a reason why finding no fault isn't enough, such as too few launches, a library that couldn't be
matched, or an address that one region or another keeps taking.

With a baseline, the report goes on to say what has come or gone, what **couldn't be compared**, and
what **protection was lost**. The last example ends with lines like these:

    Protection lost in sleep:
      executable has the same address in every launch
      [heap] has the same address in every launch

A loss is a new fault, more mappings of known writable code, a region that has fewer bits or places,
or two regions that have begun to move together. Code that has no name, or that the baseline
couldn't match, is compared by its lowest copy in each launch. A fault or a doubt that the baseline
had too is still printed, but is excused, unless it was about data and is now about code.

### Exit codes

| Code | Without a baseline | With a baseline |
|-|-|-|
| 0 | There's no fault and no doubt. | No loss was found, and nothing is listed under "Couldn't be compared". |
| 1 | There's a fault. | Protection was lost. |
| 2 | An option, a file or a rule is bad, or a launch failed or didn't settle. | It's the same. |
| 3 | There's no fault, but there's a doubt. It takes 8 launches to pass. | No loss was found, but there's a new doubt, or a program or a region can't be followed. It takes 32 launches on each side to pass. |

NOTES.md has the finer rules.

## Requiring a minimum of moving bits

Code that lands in one of only 64 neighboring places still `moves`. With `--min-bits N`, from 1 to
64, `measure` and `report` give a fault to each matched region that moves in fewer than N bits:

    out/layout-moves report 1.1.json --min-bits 24

On x86-64, the stack doesn't have that many, so the report says:

    [stack] moves in only 22 bits, under the minimum of 24

The count leaves out the varying bits that only a carry flips, so it may be lower than the table
suggests. Huge pages aren't blamed for their alignment. It takes 32 observations to count bits, and
a baseline is judged with the same minimum.

## Your team's rules

`measure` and `report` take `--rules FILE`, which has one rule on each line. Blank lines and those
that begin with `#` are ignored.

    # The runtime's heap is fixed, and starts lower when it's larger.
    accept server: anonymous memory at 0x* has the same address in every launch because SEC-12

    # The JIT keeps its code in a file with a random name.
    same /tmp/ffi* (deleted)
    accept server: /tmp/ffi* (deleted) is writable and executable because SEC-14

A pattern matches a whole text. `*` stands for any run of characters without a space, or none, and
other characters stand for themselves. Where several rules match, the first applies. Rules that did
nothing are listed under `Unused rules:`, and change no exit code.

**`accept PROGRAM: FINDING because REASON`** accepts a finding that you have reviewed. PROGRAM is a
pattern for the program's name in the report, and FINDING is one for the finding's line. That line
is still printed, ending with `(accepted: REASON)`, but no longer counts toward the exit code. The
lines that begin `it takes`, on too few observations, can't be accepted.

**Careful: a `*` also accepts future findings.** The first rule above accepts any anonymous memory
that a later release fixes at any address, and not just the heap that you reviewed. Write out as
much of a finding as you can.

If a release's first program is renamed in more than digits and punctuation, the comparison is
inconclusive at best, with this line:

    it's compared with the baseline's authd, which has another name

**Careful: by accepting that line, you vouch that they're one program.** Maps can't tell a renamed
server from a start script whose server has died.

**`same PATTERN`** says that the paths it matches are one file, and the pattern has to begin with
`/`. In the sample and the baseline, such a file takes the pattern as its path, so it can be matched
and compared, and `accept` sees the new name. If one observation has two different paths for a rule,
they aren't one file, and the exit code is 2.

## Known limits

**A bad build may pass, even without a baseline.**
- If a program waits or computes for longer than `--settle` as it starts, what it maps afterward is
  missed. Make `--settle` longer than that pause.
- A build that's replaced during the run isn't noticed, and the sample is a mixture.
- Runs of one file, such as an interpreter, are only told apart by age, so they're mixed up if their
  order varies. Different files with just the same path count as one.
- Fixed code isn't seen if another part of its file is mapped at a random place up to 2 MiB below
  it, since they're taken for one region.
- Only a region's start is measured, so code of a random size may always end at one address.
- An address that matched regions take turns at is only a doubt, and it can pass if even one launch
  leaves it empty.
- Code that only another process can write isn't a fault, so a parent may write what its worker
  executes.

**A loss may go unseen.**
- Anonymous data may lose bits, and so may any copy of some code but the lowest.
- A few stray launches hide lost bits, and so do a few hundred places that are far apart. The
  thresholds are statistical, so the loss of one bit may be missed too.
- A library with a hash in its name is only listed as gone and new. So is anonymous code that
  becomes shared or goes on huge pages. Either may lose its bits.
- A new helper that runs the server's own file, and starts first, is compared in the server's place.
- Only one exact distance counts as moving together. Two regions whose distance falls from a million
  values to two pass.
- Known writable code may grow, be merged with a new mapping by the kernel, move to another file
  with a like name, or spread from a worker to its parent.
- One temporary file in the baseline may excuse two others, one by a like name and one by its
  folder.

**`--min-bits` may be met too easily.**
- Unmatched regions aren't counted, nor is the lowest copy of their code. So anonymous code that has
  a twin, or whose size changes, can pass in however few bits it moves.
- Bits aren't places. A few stray launches, or a few places that are far apart, vary many bits.
- A region's page size is the largest that it had, so one launch on huge pages earns their credit.

**An `accept` may excuse more than you meant.**
- If you accept that `jit1.so` has more writable mappings, a new `jit2.so` with writable code is
  listed as a fault, but isn't a loss.
- An accepted fault or doubt still covers an address that other regions share.
- If you accept that a library `can no longer be matched`, its lowest copy isn't compared.

**A good build may not pass.**
- A library with gaps between its segments may be taken for several regions, which can't be matched
  or followed, and which also escape `--min-bits`. Two parts of a file that land near each other by
  chance may be taken for one, so that the second seems to be missing from that launch.
- A region with few places, such as 6 neighboring or 64 scattered ones, repeats in some samples and
  not in others. So an unchanged build may often fail against its own baseline.
- Code in a file with a random name can't be matched, so the build is inconclusive unless the file
  keeps one address or a `same` rule names it.
- Code that's in under 32 launches makes a comparison inconclusive, even against itself. More
  launches may help.
- A library that three workers each load after the fork, at their own addresses, is a doubt.
- Fixed memory is known by its start. If a fixed arena commits more of itself, the rest of it is a
  new fault.
- `--min-bits` is the same for all regions, though the stack and the heap have less room to move.
  With it, fixed anonymous code that starts to move in too few bits is a loss.
- A rule that ends `under the minimum of 16` accepts nothing at another minimum, so a lower one may
  fail where 16 passes. Write `under the minimum of *` to accept the fault at any.

**Some programs are hard to measure.**
- It takes root to read the maps of a program that changes its user or makes itself undumpable. The
  kernel needs `CONFIG_PROC_CHILDREN`, as the usual distributions' have.
- Tens of thousands of double mappings of one file take minutes.
- Hundreds of lightly busy workers are slow to settle, and may time out.
- Every worker's map is kept. 200 workers with 1,000 mappings each take 5 GB, and a 1.7 GB sample.
- `--save` into a missing folder only fails after all of the launches, and then prints no report.

## What's proved, and what's only tested

The proofs start from maps that have been read, divided into regions and given to their programs,
and they end at the findings and the exit code of a run that finishes. They're about a run with no
`accept` rule, except where they mention rules.

**These things are proved of a report without a baseline.**
- Every region is either matched, at addresses that it really had, or listed. It's measured at most
  once in each launch, and another worker with just the same layout changes no verdict.
- The varying bits and the groups are exact, and SHOWN is never more than the places support.
- The exit code is 1 exactly when there's a fault, and 0 exactly when there's no fault or doubt.
- A matched region with one address in 8 or more observations is a fault. No program passes if some
  region starts at one address in every observation, whatever it's called.
- Code that a process can write, directly or through a second mapping, always fails, and none is
  found in a sample that has none.
- With `--min-bits`, no program passes with a matched region that counts too few bits. Adding or
  raising the minimum never makes a pass, unless a rule accepts a fault only at the higher one.

**These things are proved of a comparison.**
- Any loss gives exit code 1, and a sample that's compared with itself has lost nothing.
- Every fault is a loss, unless the baseline had it or a worse one in that region or its
  predecessor, or was too small to show it. Writable code may also be known by a like name, or by a
  temporary file's folder. Data's fault never excuses one in code.
- It's a loss if most launches have more mappings of known writable code than the baseline ever did.
- A release doesn't pass if a program of the baseline has no partner with a like name.
- Nor does it pass if the lowest copy of code that both releases have is found to have lost bits or
  places, or is too rare to compare. That covers anonymous code, and code that the baseline couldn't
  match and that kept its name and offset.
- Bits below either release's page size are never blamed for lost bits or places, and two regions
  are only said to have begun moving together if page alignment alone wouldn't explain it.

**These things are proved whatever the rules.**
- A finding counts unless an `accept` matches both its program and its line, and every finding is
  handed to the report.
- No program of the release passes with under 8 observations, or 32 with `--min-bits`, and no
  comparison passes with under 32 launches on either side.
- `same` changes only paths, and never hides that a sample has writable code.
- Each launch that starts is told to stop.

**Everything else is only tested,** including the steps that those proofs rely on.
- The tests cover options, files, /proc, settling, saving, the report's wording, reading and
  matching rules, and that no process is left running.
- They cover how a map is divided into regions, which program a process belongs to and what it's
  called, and workers whose maps have changed since the fork.
- They cover which names are alike, which files are temporary, which regions have code or are known
  by their address, and which page size is taken.
- They cover which doubts are raised and excused, following a library to a new name, and that a
  baseline excuses all that it should.
- They cover the noticing of repeats, lost bits, fewer places and regions that begin to move
  together.

The scripts in test/ build real programs with known faults, and need a C compiler. Labeled memory,
such as `[anon:jit]`, has only been tried in made-up maps, and a program that changes its user
hasn't been tried.
