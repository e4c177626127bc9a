# Notes

## Rules that must always hold
A finding that an `accept` rule matches is the only exception to the rules on what never passes.

1. A region that stays at one address is always reported, and so is code that can be written. Without a baseline, one that stays there through 8 or more launches never passes, even if it has a new name in each.
2. Workers that inherit one launch's layout count once, and their number changes no verdict. This covers only the layout that they inherit.
3. A bit that page alignment fixes is never reported as a fault.
4. A region that can't be matched with confidence is listed separately. It's never guessed at, and never dropped.
5. The report never claims more randomness than the launches showed, and no sample or comparison that's too small to judge passes. Whatever the rules, a program needs 8 observations, or 32 with `--min-bits`, and 32 in each release to be compared.
6. A release that has lost a protection never passes. That includes one in which the lowest address of its anonymous code, or of a library, labeled code or its executable, has lost bits. Nor does a release pass if a program of the baseline has no partner with a like name.
7. A release that is compared with itself has lost nothing.
8. Data in a baseline with enough launches never excuses code that doesn't move. That takes 8 observations, or 32 for too few bits.
9. An `accept` excuses only the findings that it matches, and hides nothing. Any other finding counts as it would without that rule, every finding is still printed, and every measurement is the same.
10. Adding `--min-bits`, or raising it, never turns a failed or inconclusive report without a baseline into a pass, unless a rule accepts a fault at the higher minimum and not at the lower.
11. Without a baseline, the order in which different files start changes no exit code.
12. No process that the tool started is left running.

## Other rules

### Launching and saving
- The program's input is a pipe that stays open and empty, and its output is discarded.
- A launch has settled when its processes and their maps have stayed the same for `--settle`. A process that's busy has to have had a processor for that long too.
- Each launch is then sent SIGTERM, and whatever is left of it is killed within 2 seconds.
- A first process that exits with 0 and leaves others running is a daemon, and those are measured. Any other early exit ends the whole run with an error, and nothing is saved.
- A sample keeps the maps, with their real paths, and the kernel's version. It doesn't keep the rules or the minimum, or the program's arguments or environment, which may have secrets.
- `--save` refuses to overwrite the baseline, the rules file, the program, or any other ELF file or `#!` script.

### Naming programs
- Each program that a launch executes is judged by itself, under its file's name. If one file is executed several times, the later ones are `server #2` and so on, by age.
- Different files with one name in a launch are all called by the same number of last parts of their paths, the fewest that tell them apart, as `auth/server` and `proxy/server`. A path that's too short is given whole. `accept` and a baseline go by these names.
- Each launch names its own files, so `auth/server` is `server` in a launch without its namesake. That's a third program, which stops a pass if it has too few observations.

### Matching regions
- A library or other file is one region, with all of its segments. A stack is measured at its top, and any other region at its start.
- A file is recognized by its path and offset, and anonymous memory by its permissions and size. A match needs exactly one candidate in every launch.
- Anonymous memory, or one of several alike, is recognized by its address if that's the same in three quarters of the launches.
- Regions that are still unmatched, start at one address in three quarters of the launches and don't all have the same name are one region, "memory with a changing name at 0x…". Having no name counts as a name. The names that it had there aren't listed, except in faults of writable code. It's judged and compared as anonymous memory at that address is.
- If only a file's offset changes there, it's one region too, and keeps its name, as in "/data/log at 0x…".
- Unmatched anonymous memory that some launches lack gets one line for each set of permissions.
- `[vsyscall]` and `[vectors]` are left out, since they're the kernel's and no build can move them.

### Faults and doubts
- A matched region "repeats" if it's at one address in k of n launches, where k is at least 4, and one of these holds:
  - k is at least a quarter of n.
  - It has at least 2w + 4 moving bits, where w is the number of binary digits in n.
  - C(n, k) / R^(k − 1) is under one in a million. That's never below the chance that k launches share one of R equally likely places. R is the room that it shows: 2 to the power of its moving bits, or if that's fewer, the places from its lowest address to its highest, in the largest step that reaches all of its addresses.
- Code is also writable if the same process has a shared, writable mapping of the same part of its file.
- An unmatched region is a doubt if it has code and a name, or if several launches have it and it's always at one address. It's also one if it's at one address in at least 4 launches, and that's a quarter of them, wherever else it or its twins are.
- An address is "often taken" if unmatched regions start there that often, whatever their names and sizes. That's a doubt, unless another fault or doubt covers it. A region's fault or doubt covers just the addresses that it's fixed at or keeps returning to.
- An address is "always taken" if some region starts there in every launch. That's a doubt, unless a region that was there is fixed, repeats or may be fixed.

### Pairing a release with its baseline
- Programs are paired by their exact names, and then without digits and punctuation, with any folders both times. Here and below, punctuation is `.`, `-` and `_`.
- The first program of each release is paired with the other's if neither has a partner. If their names differ in more than digits and punctuation, the first line under its "Couldn't be compared" says so.
- Files are paired by their exact paths, then with ever fewer of their leading folders, then by their names without digits and punctuation, but only where there's one candidate. At each step, parts with the same offset go first. A file that's known by its address has to keep that address.
- A library that has come or gone is listed, and isn't a loss. A program that has gone, or a named region that can no longer be matched, makes the comparison inconclusive. So does a file that moved in the baseline and has no partner, if a new one with a like name has none either. A library that the baseline couldn't match moved if its lowest copy did.
- A baseline from another kernel is compared, and the report says that they differ.

### What a baseline excuses
- A region's fault or doubt is excused by the same one about that region, and a doubt about an address by the same one at that address. Being fixed also excuses repeating, and either of those excuses too few bits. Too few bits excuse any other count in that region, but no other fault, and no lost bits or places.
- So too few bits are a loss in a region that the baseline couldn't match. They're also one in anonymous memory that has a new size, or that the baseline knew by its address, since nothing shows that it's the same region.
- A baseline with 1 to 7 observations of a program can't show that a region used to move, and one with 1 to 31 can't show how many bits it had. Those faults are then no loss, and the comparison is inconclusive. New writable code is a loss however small the baseline is, and so is any fault of a program that it never ran.
- Code excuses data, though data doesn't excuse code. A region has code if it does in any launch, and an address has code if such a region was there. For an address that's often taken, only unmatched regions count.
- If unmatched code is often at an address that only data's fault or doubt covers, and that data stayed put in the baseline too, the address is a doubt under "Couldn't be compared", though not under Doubts. A baseline whose unmatched code was often there excuses it.
- A file is temporary if it's deleted, and only one launch of its sample maps that name, in any program and with any permissions. The baseline's temporary files excuse a program's new ones in the same folder that are writable the same way. A memfd counts as a deleted file in `/`.

### What counts as a loss
- Writable code that both releases have is a loss if more than half of the launches have more mappings of it than any launch of the baseline, however few launches there are. A launch's count is that of the program's process that has the most. Launches that didn't run the program are left out.
- Those mappings are counted for each exact name, then without folders, then without digits and punctuation, and last for the temporary files of each folder. An increase is reported at the closest of those, and if it takes in several files, under the first one's name.
- Bits, places and distances are compared for regions that have a name, and are matched in both releases.
- A bit is lost if it was each way in a quarter of the baseline's launches, no longer moves except by a carry, and the region has fewer moving bits in all. Having under half as many places in as many launches is a loss too.
- A library with ordinary pages that newly lands on 2 MiB boundaries has lost protection. Only memory that is made of huge pages (hugetlb) is excused, up to its own page size.
- Two regions that now keep a constant distance are no loss if, with each rounded down to its own page size, they already had one distance in a quarter of the baseline's launches. A region's page size is the larger of the two releases'.
- Other code is compared by its lowest copy, for bits and places but not for distances. That's done for all of a program's anonymous code together, and for each library, piece of labeled code or executable that the baseline couldn't match. Regions that are known by their address are left out, and so is code that only one release has. If both have it, but under 32 launches of either do, the comparison is inconclusive.
- A launch's lowest copy is the lowest in any of the program's processes. Only regions with code count, so a library that's also mapped as data isn't measured there. Its page size is the largest that a lowest copy had. Each offset that a library is mapped from is compared by itself.

### A minimum of moving bits
- The bits from 12 up to a region's page size count toward the minimum, each once, though the fault's line leaves them out unless they moved. Ordinary pages on 2 MiB boundaries get no such credit.
- That fault is listed where a fixed region's fault would be, and covers no doubt. A fixed or repeating region doesn't get it too.
- With 8 to 31 observations of a program, nothing in it is counted, and its last doubt is `it takes 32 observations to count bits`. Under 8, it only has the doubt that it takes 8.
- That doubt is repeated under "Couldn't be compared" only for a program that's new. For any other, the line that it takes 32 observations of each release covers it.

### A team's rules
- A rules file has to be UTF-8. One that can't be read, or has a bad rule, is refused before anything is launched.
- An `accept` splits at its first `: ` and the next ` because `. Only the whole line is trimmed, so a second space after `accept` or `: ` is part of the pattern. A part that's only space counts as empty.
- Only the space character stops a `*`, and nothing escapes one.
- `accept` sees a program's name and a finding as they're printed, with U+FFFD for each control character. `same` sees the real path.
- If accepting changes the exit code, the report's last line says so.
- With a baseline, a line under Faults or Doubts is marked as accepted, and its rule is used, though such lines don't decide the exit code.
- Code that's "in too few launches to compare" can be accepted, and so can a program that has gone, however few observations it had.
- A loss of places is hidden by lost bits until those are accepted. It's then printed on the next line, and needs a rule of its own. That goes for the lowest copy of some code too.
- A `same` rule is used if it's the first to match a path in either sample, even a path that's spelled as the pattern is.
- No mapping of a process's own executable is renamed, but that file is renamed in another program that maps it.
- A program's workers are part of its observation, so `same` refuses a path in one worker and a different path in another. Two programs of one launch may each have their own.
- `measure` only finds that `same` would join two paths after the launches, even if they're in the baseline. It then prints no report, but `--save` still saves.
