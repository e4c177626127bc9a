# layout-moves

Checks that a Linux program still gets address randomization. It launches a build many times, waits
for each launch to settle, and matches the regions of its memory maps. It reports which address bits
vary, which regions stay fixed or move together, any code that can be written, and any protection
that was lost since the previous release.

## Running it

Build it with `stet release -o out/layout-moves`. These examples measure `sleep`, in place of your
service:

    out/layout-moves measure --save 1.0.json sleep 600
    out/layout-moves measure --baseline 1.0.json --save 1.1.json sleep 600
    out/layout-moves report 1.1.json --baseline 1.0.json
    out/layout-moves report 1.1.json --min-bits 16
    out/layout-moves measure --baseline 1.0.json setarch -R sleep 600    # fails: nothing moves

Options go before the program. `-n` sets the number of launches (64), `--settle` how long the maps
have to stay the same (200ms), and `--timeout` how long a launch may take to get there (30s). If the
program waits or computes for a while as it starts, make `--settle` longer than that, or what it
maps afterward is missed. `--show-errors` shows its standard error.

The program really runs, with your rights, one launch at a time, and has to keep running until it's
stopped. Reading its maps takes root if it changes its user or makes itself undumpable. The kernel
needs `CONFIG_PROC_CHILDREN`, as the usual distributions' have.

A report has a table like this for each program that the launch ran, followed by the regions that
couldn't be matched, and then the faults:

    server: 64 observations, not counting 256 workers with an inherited layout

    GROUP  VERDICT  PLACES  SHOWN   VARYING BITS  REGION
    -      FIXED    1       0 bits  none          executable
    1      moves    64      6 bits  12-30         [heap]
    2      moves    64      6 bits  12-39         /usr/lib/x86_64-linux-gnu/libc.so.6
    2      moves    64      6 bits  12-39         [vdso]
    3      moves    64      6 bits  12-33         [stack]

A program is called by its file's name, and further runs of that file are `server #2` and so on, by
age. If a launch runs different files with one name, each is called by the fewest last parts of its
path that tell them all apart, as `auth/server` and `proxy/server`. `accept` and a baseline go by
those names too.

Regions in one group keep a constant distance. PLACES counts the different addresses, and SHOWN is
that number in bits. It's all that the sample shows, so 64 launches never show more than six.

| Exit code | Without a baseline | With one |
|-|-|-|
| 0 | Every matched region moves, and no process can write its code | No loss was found |
| 1 | A region is fixed, keeps returning to one address or moves in under `--min-bits`, or code is writable | There's a new fault, known writable code has more mappings, a region has fewer bits or places, or regions that moved apart now move together |
| 2 | A bad option, file or rule, or a launch that failed or didn't settle | The same |
| 3 | Under 8 launches (32 with `--min-bits`), an unmatched library, an address that unmatched regions are often at, or one that regions take turns at | Under 32 launches on either side, code that's in too few of them, a new doubt, a program with another name, or a program or file that can't be followed |

A region `REPEATS` if it's at one address in at least 4 launches, and either that's a quarter of
them, or chance would do that in under one sample in a million, given the room that it shows.
NOTES.md has the estimate.

A region that keeps its address while its name changes, as a file named after a process id may, is
listed as `memory with a changing name at 0x200000000`. If it's there in under three quarters of the
launches, but in at least 4 and a quarter of them, the doubt is
`one region or another is often at 0x200000000`.

Programs are compared with the baseline's by name, apart from digits and punctuation. If that leaves
the first program of each release without a partner, the two are compared, but the result is
inconclusive at best:

    it's compared with the baseline's authd, which has another name

**Careful: by accepting that line, you vouch that they're one program.** Maps can't tell a renamed
server from a start script whose server has died.

A fault or doubt that the baseline had is excused, unless it was about a region without code and is
now about one with code, in any launch. So fixed code excuses fixed data at its address, and not the
other way round.

A baseline with under 8 observations of a program can't show that a region used to move. So a fixed
or repeating region there is a fault but no loss, and the comparison is inconclusive.

Writable code that the baseline had too is a loss if more than half of the launches have more
mappings of it than the baseline ever did:

    anonymous memory is writable and executable: 2 mappings, up from 1

Sizes aren't compared. So a known mapping that grows, or that the kernel merges with a new one,
isn't seen as a loss.

Deleted files in one folder, such as `/tmp/ffiXXXXXX`, count as the same writable code if each name
is in only one launch of its sample. They can't be matched, so such a build is inconclusive against
itself, unless they keep one address, or a `same` rule names them.

Bits, places and distances are compared for regions that have a name, and are matched in both
releases. Maps can't tell copies apart, so other code is compared by its lowest start address in
each launch that has it, for bits and places but not for distances. That's done for all of a
program's anonymous code together, and for each library, piece of labeled code or executable that
the baseline couldn't match:

    the lowest anonymous code no longer moves in bits 22-39
    the lowest copy of /opt/plugin.so no longer moves in bits 22-39
    the lowest copy of [anon:jit] no longer moves in bits 22-39

Other copies, and anonymous data, may still lose bits unseen. Regions that are known by their
address are left out, and code that only one release has isn't compared. If both have it, but under
32 launches of either do, the comparison is inconclusive, even against itself. More launches may
help.

The rules have these limits too:
- An address that matched regions take turns at is a doubt, and not a fault. If even one launch
  leaves it empty, it can pass.
- Code that only another process can write isn't a fault, so a parent may write what its worker
  executes.
- Only one exact distance is a tie. Two regions whose distance falls from a million values to two
  pass.
- Workers only count once for the layout that they inherit. What they map after the fork is judged
  as any other region is, so a library that three of them load at their own addresses is a doubt,
  where with one it passes.
- Fixed memory is known by its start. If a fixed arena commits more of itself, the rest of it starts
  at a new address, which is a new fault.
- One temporary file in the baseline may excuse two others, one by a like name and one by its
  folder. Those are counted apart, so no increase is seen.

NOTES.md has the finer rules, and the open questions.

## Requiring a minimum of moving bits

Code that lands in one of only 64 neighboring places still `moves`, and passes unless a baseline had
more. With `--min-bits N`, from 1 to 64, `measure` and `report` give a fault to each matched region
that `moves` in fewer than N bits:

    /opt/plugin.so moves in only 10 bits, under the minimum of 16

The count is of the table's VARYING BITS, without those that only a carry flips, so it may be lower
than the table suggests. Huge pages aren't blamed for their alignment: the bits from 12 up to a
region's page size also count toward the minimum, each once, though the fault's line only gives
those that moved. Ordinary pages on 2 MiB boundaries get no such credit.

A fixed or repeating region gets no second fault. Counting takes 32 observations of a program, and
with fewer it never passes. Saved samples don't keep N.

A baseline is judged with the same N. The fault is a loss, unless that region had it there too, with
any count, or was fixed or repeating there, or the baseline has 1 to 31 observations of that
program. A region that had it may still lose bits or places, or get another fault.

The minimum has these limits:
- **Unmatched regions aren't counted,** nor is the lowest copy of their code. So anonymous code that
  has a twin, or whose size changes, can pass in however few bits it moves.
- Bits aren't places. A region with a few places that are far apart varies in many bits, and may
  meet the minimum. PLACES shows that.
- All matched regions have the same minimum, including the stack and the heap, which have less room
  to move.
- A region's page size is the largest that it had, so one launch on huge pages earns the credit.

## Your team's rules

`measure` and `report` take `--rules FILE`, which has one rule on each line. Space around a line is
ignored, as are blank lines and those that begin with `#`. This is a working file:

    # The runtime's heap is fixed, and starts lower when it's larger.
    accept server: anonymous memory at 0x* has the same address in every launch because SEC-12

    # The JIT keeps its code in a file with a random name.
    same /tmp/ffi* (deleted)
    accept server: /tmp/ffi* (deleted) is writable and executable because SEC-14

A pattern matches a whole text. `*` stands for any run of characters without a space, or none, and
other characters stand for themselves. Where several rules match, the first applies.

**Careful: a `*` also accepts future findings.** The first rule above accepts any anonymous memory
that a later release fixes at any address, and not just the heap that you reviewed. Write out as
much of a finding as you can.

**`accept PROGRAM: FINDING because REASON`** splits at its first `: ` and the next ` because `.
PROGRAM is a pattern for the program's name in the report, and FINDING for one line under Faults,
Doubts, Couldn't be compared or Protection lost.
- The line is still printed, ends with ` (accepted: REASON)`, and no longer counts toward the exit
  code. That's the only exception to the table of exit codes. If it changes the code, the report's
  last line says so.
- The lines that begin `it takes`, on too few observations, can't be accepted.
- Once lost bits are accepted, any loss of places there is printed on the next line, and needs a
  rule of its own.
- Nothing else is brought out, so other findings that stand for several still do. If you accept that
  `jit1.so` has more writable mappings, a new `jit2.so` with writable code is listed as a fault, but
  isn't a loss. An accepted fault or doubt also still covers an address that other regions share.
- A rule that ends `under the minimum of 16` only accepts that fault with `--min-bits 16`, so a
  lower minimum fails where that one passes. Write `under the minimum of *` to accept it at any.

**`same PATTERN`** says that the paths it matches are one file. The pattern begins with `/`.
- In the sample and the baseline, such a file takes the pattern as its path. It's then treated as
  any file with that path would be, so `accept` sees the new name.
- A program's own executable is never renamed.
- If one rule would rename two different paths in one observation, they aren't one file. The exit
  code is 2 and there's no report, but `--save` still saves.

Rules that accepted or renamed nothing are listed under `Unused rules:`, and change no exit code. A
rules file that can't be read, or has a bad rule, exits with 2 before anything is launched. Saved
samples keep the real paths and no rules, and `--save` refuses to overwrite the rules file.

## Other known limits

REVIEWS.md has examples of most of these.

**A bad build may pass:**
- Fixed code isn't seen if another part of its file is mapped at a random place up to 2 MiB below
  it. They're taken for one region.
- Only a region's start is measured, so code of a random size may always end at one address.
- Runs of one file, such as an interpreter, are only told apart by age. They're mixed up if their
  order varies, and a new helper that starts first is compared in the server's place. Different
  files with just the same path count as one.
- A build that's replaced during the run isn't noticed, and the sample is a mixture.
- A few stray launches hide lost bits, and so do a few hundred places that are far apart.
- A library with a hash in its name is only listed as gone and new. So is anonymous code that
  becomes shared or goes on huge pages. Either may lose its bits unseen.
- Known writable code may move to another file with a like name, or spread from a worker to its
  parent.
- If you accept that a library `can no longer be matched`, its lowest copy isn't compared.

**A good build may not pass:**
- A library with gaps between its segments may be taken for several regions, which can't be matched
  or followed, and then escape `--min-bits`. Two parts of a file that land near each other by chance
  may be taken for one, so that the second seems to be missing from that launch.
- A region with few places, such as 6 neighboring or 64 scattered ones, repeats in some samples and
  not in others. So an unchanged build may often fail against its own baseline.
- With `--min-bits`, fixed anonymous code that starts to move in too few bits is a loss.

**Time and memory:**
- Tens of thousands of double mappings of one file take minutes.
- Hundreds of lightly busy workers are slow to settle, and may time out.
- Every worker's map is kept. 200 workers with 1,000 mappings each take 5 GB, and a 1.7 GB sample.
- `--save` into a missing folder only fails after all of the launches, and then prints no report.

## What's proved

The proofs start from maps that have already been read, and end at the findings or the exit code of
a run that finishes. These steps are only tested, and everything below relies on them:
- Passing on the options and files that you give, and printing the report.
- Deciding which program a process belongs to and what it's called, whichever file starts first.
- Dividing a map into regions, which has the limits above.

Below, a region's address is its start, or a stack's top, and a file that a `same` rule matches goes
by its new path. Passing, failing and exit codes are for a run with no `accept` rule, except where a
line speaks of a team's rules.

**Workers**
- However many workers there are, a region is measured at most once for each launch.
- Another worker with just the same layout as an older process of its launch changes nothing that's
  judged or compared, so no verdict and no count of writable code. Workers whose maps have changed
  since the fork are only tested.

**Regions**
- Every region of every process is matched or listed, under its own name or one that gives its
  address. No name is listed twice, and a match only has addresses that the region had in those
  launches.
- A file or a labeled region that's at just one address in each observation is always matched.
- The varying bits are exactly those that differed between launches. SHOWN is never more than the
  number of places supports.
- A matched region is called fixed exactly when there are 8 or more observations and it has one
  address in all of them. That's always a fault.
- Two moving regions share a group exactly when they keep a constant distance in every launch.

**Without a baseline**
- The exit code is 1 exactly when there's a fault, and 0 exactly when there's no fault and no doubt.
- If any process of any launch has a mapping that's writable and executable, or code that it can
  write through a second, shared mapping, the exit code is 1. Writable code is never found in a
  sample that has none.
- No program passes with under 8 observations, or with a matched region that's fixed.
- No program passes if every observation has a region that starts at one address, whatever it's
  called. Whether that's a fault or a doubt is only tested. Memory that always covers an address,
  but starts at different ones, may pass.

**With a baseline**
- Any loss gives exit code 1.
- A pass takes 32 launches on each side, and 32 observations of every program. A program that's new
  in the release only needs 8.
- The "lowest copy" of some code is exactly its lowest start in each launch that has it, leaving out
  regions that are known by their address. Which those are, and which page size is taken, are only
  tested.
- If a program has that code in both releases, it never passes when the lowest copy is found to have
  lost bits or places, or is in under 32 launches of either. That's proved for anonymous code, and
  for code that the baseline couldn't match and that kept its name and offset. Renamed libraries are
  only tested, as is finding the loss, and whether the exit code is then 1 or 3.
- A sample that's compared with itself has lost nothing, and passes if each of its programs has 32
  observations, and 32 of all its code, named or anonymous. That a second sample of the same build
  passes is only tested, and it may not if the build has code in a file with a random name.
- If the baseline had 8 observations of each program (32 with `--min-bits`) and no faults, any fault
  is a loss. If it had no writable code, any is a loss.
- Each program of the baseline has a partner of its own with a like name, or else a finding says
  that it has gone or was compared under another name, which stops a pass.
- A program is only compared with the baseline's of the same name, or with one that has gone. Each
  of its faults is a loss, unless that program excuses it:
  - A fixed region was fixed there, or a repeating one was fixed or repeating, or the program had
    under 8 observations.
  - A region with too few bits had too few there, or was fixed or repeating, or the program had
    under 32 observations.
  - Writable code was writable in the same way there, under a like name, or both are temporary files
    in one folder.
- The region that excuses a fault has the same name, or has a like name and has gone. Fixed
  anonymous memory is named by its address alone. A region with code is only excused by one that had
  code. Finding which regions have code is only tested, and so is the same rule for doubts.
- Each process's mappings of writable code are counted exactly. If more than half of a program's
  launches have a process with more mappings of known code than any in the baseline, that's a loss,
  whether they're counted by exact names, by like names or by temporary files' folders. That nothing
  less is called an increase is proved for given counts and for a release against itself, and is
  otherwise only tested.
- A bit below either release's page size is never reported as lost, and has no effect on whether a
  region has lost bits or places.
- Two regions are only said to have a new tie if they keep a constant distance now, and wouldn't
  have kept one in the baseline, even with the larger of each one's page sizes.

Which names of programs or files are alike, which files are temporary, and what a mapping's owner is
called, are only tested.

**With `--min-bits`.** That the baseline's faults excuse all that they should is only tested.
- The bits that moved are exactly the varying bits whose value is no more than the distance from the
  region's lowest address to its highest. So a few stray launches can add many.
- The bits that count are exactly those, and the bits from 12 up to the region's page size. Finding
  that size is only tested.
- A matched region has the fault exactly when it `moves`, has 32 observations and counts fewer than
  N bits. The fault gives the number that moved. Without a baseline, no program passes with a
  matched region that counts fewer.
- Nothing that's matched or measured changes, and no other fault or doubt goes away.
- No program in the release passes with under 32 observations, with any baseline and any rules.
- Without a baseline, adding the option never makes a pass, whatever the rules. Nor does raising it,
  unless the rules would accept some region's fault at the higher minimum and not at the lower.

**With rules.** Reading the rules, whether a pattern matches a text, and how a finding is worded are
only tested.
- A finding counts unless an `accept` matches both its program and its line. An `it takes` line
  always counts.
- Without a baseline, the exit code is 1 exactly when a fault counts, and otherwise 3 exactly when a
  doubt does. With one, the same goes for losses, and for what couldn't be compared. A loss of
  places counts even if lost bits hide it, but that it's noticed is only tested.
- Every finding is handed to the report, accepted or not. That it's printed there with the right
  reason, and that the measurements are the same, is only tested.
- No rules pass a program in the release with under 8 observations, a comparison with under 32
  launches on either side, or a program that's compared with the baseline's when either has under 32
  observations.
- `same` changes only paths, each to the pattern of the first rule that matches it, and never the
  path of a process's own executable. A sample that had writable code still has some.
- The check for two paths of one rule in an observation misses none. That it refuses nothing else,
  and that both samples are checked and renamed, is only tested. So is the list of unused rules.

**Launching**
- Each launch that starts is told to stop, however it ends, and isn't used if it wasn't seen to end
  in time. That this leaves no process running is only tested.

## What's only tested

Besides what's named above:

- Reading /proc, and deciding that a launch has settled.
- When a region is recognized by its address, because its name, size or offset changes.
- That an unmatched library is a doubt, and so is an address that unmatched regions are often at.
- Following a program or a library to a new name or folder, and that the comparison is inconclusive
  if like names get in the way.
- That lost bits, fewer places and new ties are noticed, and that a new doubt stops a pass.
- The thresholds for repeated addresses, lost bits and new ties. They're statistical, so a loss of
  one bit may be missed, and a false alarm is possible. It's rare unless a region has few places.
- Saving a sample, reading it back, and refusing to save over a program or the rules file.

The scripts in test/ build real programs with known faults, and need a C compiler.
