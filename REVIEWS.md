# Reviews

## 2027-01-09, at d91a170

Four bugs were found. Each was seen with real programs on x86-64, in 64 launches unless it says
otherwise.

**Tried, with nothing wrong:** C, Go, Perl and Python programs, and second samples of the last three
against their first; daemons, wrappers, thread churn, zombies, and stopped or spinning processes;
signals to the tool; the tool measuring itself; paths with escapes, newlines or bad UTF-8, through
saving and `accept`; samples that are cut short, doubled or piped; `--save` through links; a full
disk for the report; odd values of `--min-bits` and `--timeout`; rules with a BOM or CRLF.
**Not tried:** huge pages, and programs that change their user.

Below, "64 KiB of code" is `mmap(address, 65536, PROT_READ | PROT_EXEC, …)`, private and anonymous.
It's `MAP_FIXED` where an address is given, and otherwise goes where the kernel puts it.

### Bug 1: two programs with one file name are mixed up, and a bad one passes
**Input.** `proxy/server` maps 64 KiB of code anywhere. `auth/server` maps it at 0x200000000 plus a
random 0 to 1,023 pages. This script starts them in either order, as a parallel supervisor does:

    #!/bin/bash
    if (( RANDOM % 2 )); then auth/server & proxy/server & else proxy/server & auth/server & fi
    wait

Run `measure --min-bits 16 ./both.sh`. Or, without the minimum, compare it with a baseline in which
both programs map their code anywhere.

**Right answer.** Exit 1, or at least 3. NOTES.md says that each program is judged by itself, and
keeps "#2" for one file that's executed several times. These are two files, and the maps have their
paths. Rules 4, 5, 6 and 8 rule out a pass.

**What it did.** Both runs exit 0, with no doubt. `server` and `server #2` each have some launches of
both programs, and their code is shown as moving in bits 12-46. Measured alone, `auth/server` fails
with `moves in only 10 bits`. Started in a steady order, it fails against that baseline with `the
lowest anonymous code no longer moves in bits 22-39`.

### Bug 2: code that stops moving passes, if the baseline had fixed data at its address
**Input.** The baseline has 64 KiB of `rw-p` data fixed at 0x200000000, and 64 KiB of code anywhere.
The release drops the data, and puts its code at 0x200000000. Run `measure --baseline`.

**Right answer.** Exit 1. The program's only anonymous code went from 28 bits to none, and the
baseline had no code at a known address. Rules 6 and 8 say that this never passes. README.md does say
that regions known by their address are left out of that comparison, but the rules make no exception.

**What it did.** Exit 0, with `PASSED: no protection was lost. Any faults above were in the baseline
too.` It also passes if the code is `rwxp` in both, so that writable code is now at a fixed address.
Without the baseline's data, the same release fails.

### Bug 3: a library with gaps between its segments is split, so a good build can't pass
**Input.** Link a program to either of these, each loaded once, and run `measure -n 32`:

    echo 'int counter = 1; int plugin(void) { return counter++; }' > p.c
    cc -shared -fPIC -o libplugin.so p.c -Wl,-z,max-page-size=0x10000,-z,noseparate-code,-z,norelro

    echo '#[no_mangle] pub extern "C" fn plugin() -> i32 { 1 }' > p.rs
    rustc -O --crate-type cdylib -o libplugin.so p.rs -C link-arg=-Wl,-z,max-page-size=0x10000

The first is also split with a page size of 0x200000, by GNU ld or by gold. Its map is:

    7f09092f0000-7f09092f1000 r-xp 00000000 libplugin.so
    7f09092f1000-7f0909300000 ---p 00001000 libplugin.so
    7f0909300000-7f0909301000 rw-p 00000000 libplugin.so

**Right answer.** One row for the library, and exit 0. NOTES.md says that a library "is one region,
with all of its segments".

**What it did.**
- The C library is `up to 2 alike in one launch` and `has code, and couldn't be matched`, so the exit
  code is 3. Being unmatched, it also escapes `--min-bits 26`, though the same library without
  `norelro` gets that fault for its 24 bits.
- The Rust library is four regions, three of them `from offset 0x…`. Add a `println!` to it, and
  compare with the first build: the exit code is 3, with three lines that a part `can't be told from
  others with like names`.

### Bug 4: many double mappings of one file take minutes
**Input.** A program makes one memfd, and maps 30,000 separate pages of it twice each, once `rw-s`
and once `r-xs`. That's under Linux's usual limit of 65,530 mappings. Run `measure`.

**Right answer.** The fault, in about the 43 s that it takes if the first mappings are `r--s`.

**What it did.** The right fault, in 147 s. `report` on just 8 such launches takes 15 s, against
0.24 s for a tenth as many mappings. Few programs would have so many, so this is minor.

### For the owner to decide
These may be deliberate, and all but the first two are named in README.md or NOTES.md. Each was tried.

These exit 0:
- **A build that's replaced during the run isn't noticed.** A `current` link was switched to a bad
  build after 12 launches. The run passed both `--min-bits 16` and its baseline, and saved the
  mixture. The bad build alone fails both. The sample has both executables' paths.
- **A few stray launches hide lost bits.** A library went from 28 bits to one of 256 neighboring
  pages in seven launches out of eight. It passed its baseline and `--min-bits 16`.
- **Writable code may move to another file with a like name.** Both releases load `a/plugin.so` and
  `b/plugin.so`. Only the first was writable, and now only the second is.
- **A library with a hash in its name isn't compared.** `libstd-3fa9.so` with 28 bits became
  `libstd-c0de.so` with 6, and they were only listed as gone and new.
- **Unmatched code escapes `--min-bits 16`.** Two equal pieces of anonymous code, each in one of 64
  neighboring places, pass. That's the ticket's own example, with a twin.
- **Only a region's start is measured.** Anonymous code of a random size that always ends at
  0x200000000 passes, even with `--min-bits 16`.
- An address that 300 files take turns at passes, if about one launch in 16 leaves it empty.
- Anonymous data may fall from 28 bits to 6, and known writable code may grow from 64 KiB to 1 MiB.
- Two libraries that moved apart may now have one of just two distances.
- A parent may write the code that its worker executes.
- Accepting that `jit1.so` has more writable mappings also lets in a new, writable `jit2.so`.
- Fixed, writable code that's mapped after half a second's sleep is missed, by the default `--settle`.
- A rule that ends `minimum of 16` passes at 16 what fails at 12, which is NOTES.md's open question.

These stop a build that's no worse:
- **Making fixed anonymous code move in 10 bits is "protection lost"** with `--min-bits 16`, though
  the ticket excuses a region that was fixed in the baseline.
- A fixed arena that commits more of itself is a loss.
- A library that three workers each load for themselves is a doubt.
