# Reviews

## 2027-01-09, at d91a170

Four bugs were found. Each was seen with real programs on x86-64, in 64 launches unless it says
otherwise.

**Tried, with nothing wrong:** C, Go, Perl and Python programs, and second samples of the last three
against their first; daemons, wrappers, thread churn, zombies, and stopped or spinning processes;
signals to the tool; the tool measuring itself; paths with escapes, newlines or bad UTF-8, through
saving and `accept`; samples that are cut short, doubled or piped; `--save` through links; a full
disk for the report; odd values of `--min-bits` and `--timeout`; rules with a BOM or CRLF.
**Not tried:** huge pages, and programs that change their user.

Below, "64 KiB of code" is `mmap(address, 65536, PROT_READ | PROT_EXEC, …)`, private and anonymous.
It's `MAP_FIXED` where an address is given, and otherwise goes where the kernel puts it.

### Bug 1: two programs with one file name are mixed up, and a bad one passes
**Input.** `proxy/server` maps 64 KiB of code anywhere. `auth/server` maps it at 0x200000000 plus a
random 0 to 1,023 pages. This script starts them in either order, as a parallel supervisor does:

    #!/bin/bash
    if (( RANDOM % 2 )); then auth/server & proxy/server & else proxy/server & auth/server & fi
    wait

Run `measure --min-bits 16 ./both.sh`. Or, without the minimum, compare it with a baseline in which
both programs map their code anywhere.

**Right answer.** Exit 1, or at least 3. NOTES.md says that each program is judged by itself, and
keeps "#2" for one file that's executed several times. These are two files, and the maps have their
paths. Rules 4, 5, 6 and 8 rule out a pass.

**What it did.** Both runs exit 0, with no doubt. `server` and `server #2` each have some launches of
both programs, and their code is shown as moving in bits 12-46. Measured alone, `auth/server` fails
with `moves in only 10 bits`. Started in a steady order, it fails against that baseline with `the
lowest anonymous code no longer moves in bits 22-39`.

### Bug 2: code that stops moving passes, if the baseline had fixed data at its address
**Input.** The baseline has 64 KiB of `rw-p` data fixed at 0x200000000, and 64 KiB of code anywhere.
The release drops the data, and puts its code at 0x200000000. Run `measure --baseline`.

**Right answer.** Exit 1. The program's only anonymous code went from 28 bits to none, and the
baseline had no code at a known address. Rules 6 and 8 say that this never passes. README.md does say
that regions known by their address are left out of that comparison, but the rules make no exception.

**What it did.** Exit 0, with `PASSED: no protection was lost. Any faults above were in the baseline
too.` It also passes if the code is `rwxp` in both, so that writable code is now at a fixed address.
Without the baseline's data, the same release fails.

### Bug 3: a library with gaps between its segments is split, so a good build can't pass
**Input.** Link a program to either of these, each loaded once, and run `measure -n 32`:

    echo 'int counter = 1; int plugin(void) { return counter++; }' > p.c
    cc -shared -fPIC -o libplugin.so p.c -Wl,-z,max-page-size=0x10000,-z,noseparate-code,-z,norelro

    echo '#[no_mangle] pub extern "C" fn plugin() -> i32 { 1 }' > p.rs
    rustc -O --crate-type cdylib -o libplugin.so p.rs -C link-arg=-Wl,-z,max-page-size=0x10000

The first is also split with a page size of 0x200000, by GNU ld or by gold. Its map is:

    7f09092f0000-7f09092f1000 r-xp 00000000 libplugin.so
    7f09092f1000-7f0909300000 ---p 00001000 libplugin.so
    7f0909300000-7f0909301000 rw-p 00000000 libplugin.so

**Right answer.** One row for the library, and exit 0. NOTES.md says that a library "is one region,
with all of its segments".

**What it did.**
- The C library is `up to 2 alike in one launch` and `has code, and couldn't be matched`, so the exit
  code is 3. Being unmatched, it also escapes `--min-bits 26`, though the same library without
  `norelro` gets that fault for its 24 bits.
- The Rust library is four regions, three of them `from offset 0x…`. Add a `println!` to it, and
  compare with the first build: the exit code is 3, with three lines that a part `can't be told from
  others with like names`.

### Bug 4: many double mappings of one file take minutes
**Input.** A program makes one memfd, and maps 30,000 separate pages of it twice each, once `rw-s`
and once `r-xs`. That's under Linux's usual limit of 65,530 mappings. Run `measure`.

**Right answer.** The fault, in about the 43 s that it takes if the first mappings are `r--s`.

**What it did.** The right fault, in 147 s. `report` on just 8 such launches takes 15 s, against
0.24 s for a tenth as many mappings. Few programs would have so many, so this is minor.

### For the owner to decide
These may be deliberate, and all but the first two are named in README.md or NOTES.md. Each was tried.

These exit 0:
- **A build that's replaced during the run isn't noticed.** A `current` link was switched to a bad
  build after 12 launches. The run passed both `--min-bits 16` and its baseline, and saved the
  mixture. The bad build alone fails both. The sample has both executables' paths.
- **A few stray launches hide lost bits.** A library went from 28 bits to one of 256 neighboring
  pages in seven launches out of eight. It passed its baseline and `--min-bits 16`.
- **Writable code may move to another file with a like name.** Both releases load `a/plugin.so` and
  `b/plugin.so`. Only the first was writable, and now only the second is.
- **A library with a hash in its name isn't compared.** `libstd-3fa9.so` with 28 bits became
  `libstd-c0de.so` with 6, and they were only listed as gone and new.
- **Unmatched code escapes `--min-bits 16`.** Two equal pieces of anonymous code, each in one of 64
  neighboring places, pass. That's the ticket's own example, with a twin.
- **Only a region's start is measured.** Anonymous code of a random size that always ends at
  0x200000000 passes, even with `--min-bits 16`.
- An address that 300 files take turns at passes, if about one launch in 16 leaves it empty.
- Anonymous data may fall from 28 bits to 6, and known writable code may grow from 64 KiB to 1 MiB.
- Two libraries that moved apart may now have one of just two distances.
- A parent may write the code that its worker executes.
- Accepting that `jit1.so` has more writable mappings also lets in a new, writable `jit2.so`.
- Fixed, writable code that's mapped after half a second's sleep is missed, by the default `--settle`.
- A rule that ends `minimum of 16` passes at 16 what fails at 12, which is NOTES.md's open question.

These stop a build that's no worse:
- **Making fixed anonymous code move in 10 bits is "protection lost"** with `--min-bits 16`, though
  the ticket excuses a region that was fixed in the baseline.
- A fixed arena that commits more of itself is a loss.
- A library that three workers each load for themselves is a doubt.

## 2027-01-09, a second review, at b2896bf

The code hasn't changed, so bugs 1 to 4 are still open. Four more were found, each with real
programs, and "64 KiB of code" and the 64 launches are as above.

**Tried, with nothing wrong:** Java and threaded Rust, with four samples of each against one another,
with and without `--min-bits`; a 32-bit program; `setarch -L`, an unlimited stack, and a start through
`ld.so`; mappings of 2 MiB and 1 GiB pages, never touched; 3,000 threads; 1,000 workers; a wrapper
that ends with `kill 0`; the program's arguments, limits and signal masks; empty paths for options;
saving and reading a 4.5 GB sample.
**Not tried:** programs that change their user, and labeled memory, which couldn't be made here.

### Bug 5: a new start script is compared in the server's place, so a bad or dead server passes
**Input.** The baseline is `measure --save old.json ./authd`, which maps 64 KiB of code anywhere. The
release adds a `#!/bin/sh` script. Run `measure --baseline old.json ./start.sh` with either:
- `while :; do ./authd; sleep 5; done`, where `authd` now exits with 1 as it starts.
- `./identityd; echo stopped`, where that's the same server renamed, and its code is now at
  0x200000000 plus a random 0 to 63 pages.

**Right answer.** Exit 3 for the first, since a program that has gone makes the comparison
inconclusive. Exit 1 or 3 for the second, by rules 6 and 8. NOTES.md does pair the first programs,
but the rules make no exception for that.

**What it did.** Both exit 0, with `PASSED: no protection was lost`, and the first does even with
`--min-bits 16`. `dash` is compared with `authd`, and the report never mentions `authd`. The first
exits 3 if the baseline had the script too. The second exits 1 with just the script or just the new
name, as `the lowest anonymous code no longer moves in bits 18-39`.

### Bug 6: code that's at one address in a sixth of the launches passes, and more launches hide it
**Input.** 64 KiB of code goes at 0x200000000 plus a random number of pages below P. In one launch
out of six it falls back to 0x200000000 itself. Run `measure --min-bits 16`, with P = 65,536. Or take
P = 524,288, which is as much room as a library on 2 MiB boundaries has, and add `-n 512`.

**Right answer.** Exit 1, with `keeps returning to one address`. NOTES.md says that a region repeats
if it's at one address in at least 4 launches and "has too much room for that to be chance". Chance
can't put 13 of 64 launches on one of 65,536 places.

**What it did.** It says `moves` and exits 0, with 13 of 64 launches at that address, and with 93 of
512. Both also pass against a baseline that has no fallback. Cut those 512 launches into eight
samples of 64, and all eight fail. `-n 128` passed too, with 20 launches there.

### Bug 7: fixed code passes if another part of its file is mapped a little below it
**Input.** A program maps a file's first page `r--p`, at a random 1 to 256 pages below 0x200000000.
It maps the next 64 KiB `r-xp`, always at 0x200000000. Run `measure`. One launch's map is:

    1fff21000-1fff22000 r--p 00000000 img
    200000000-200010000 r-xp 00001000 img

**Right answer.** Exit 1, by rule 1. The code has the same start and end in every launch, and the two
parts keep no constant distance, so they aren't one library's segments.

**What it did.** Exit 0, with one row, `img`, that `moves` in bits 12-19. The code isn't listed. If
the first page goes anywhere, it exits 1, with `img from offset 0x1000` as fixed.

A good build suffers too. With each part at its own random page of a 128 MiB window that moves, 8
runs of 12 exit 3. The code is said to be `seen in 63 of 64 launches`, or fewer, though all have it.

### Bug 8: an unchanged build often fails against its own baseline, if a region has few places
**Input.** 64 KiB of code goes at one of 64 equally likely addresses, scattered over 1 TiB. Save 12
samples, and `report` each with each of the others as its baseline.

**Right answer.** No loss, since it's one build. README.md calls a false alarm rare.

**What it did.** 35 of the 132 comparisons exit 1, with `Protection lost` and `keeps returning to one
address`. With 6 neighboring pages as the places, 27 do. It errs on the safe side, so this is minor.

### For the owner to decide
Each was tried. All but the last two follow from rules or limits in README.md or NOTES.md.

These exit 0 against a baseline:
- **Anonymous code may fall from 28 bits to 6 if it also becomes shared, or goes on huge pages.** The
  report only says that `/dev/zero (deleted)` or `/anon_hugepage (deleted)` is new.
- **A new helper that runs the server's own file takes the server's place,** if it starts first. The
  server is then "#2" and new, so its fall from 28 bits to 6 isn't compared. Programs that share an
  interpreter are open to this. If two such runs start in either order, one with 10 bits also passes
  `--min-bits 16` with no baseline. That's as in bug 1, but no path tells them apart.
- **Code may fall from 2^28 places to 256 scattered ones,** even with `--min-bits 16`. The table
  shows 59 places in place of 64.
- Writable code that only a worker had may now be in its parent too.
- Accepting the two lines on a library that `can no longer be matched` also lets its lowest copy fall
  from 28 bits to 6, with no line about that.

These cost time or memory:
- **Many lightly busy workers are slow to settle,** though their maps stay the same. 300 Perl workers
  that wake every 10 ms took 25 s a launch on 4 cores, against 0.5 s if they wake every 50 ms. 300
  C workers that wake every 1 ms ended the run with `didn't settle in time`.
- Every worker's map is kept. 200 workers with 1,000 mappings take 5 GB of memory and a 1.7 GB
  sample, and 520 take 13.5 GB and 4.5 GB.
- `--save` into a missing folder only fails after all of the launches, and then prints no report.
