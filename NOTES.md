# Notes

## Open questions about the spec
- **Is a fault that the previous release already had a reason to stop the rollout?** For now it isn't. With `--baseline` it's still printed, but only what was lost fails the check. Otherwise a program with a JIT could never pass.
- **Is it "page alignment" when the kernel puts a large library on a 2 MiB boundary, in case it can use huge pages?** For now it isn't. That library still has 4 KiB pages and really has nine bits fewer, so a release in which this starts has lost protection. Memory that is made of huge pages (hugetlb) is excused up to its own page size.

## Rules that must always hold
1. A region that stays at one address is always reported, and so is code that can be written.
2. Workers that inherit one launch's layout count once, however many there are.
3. A bit that page alignment fixes is never reported as a fault.
4. A region that can't be matched with confidence is listed separately. It's never guessed at, and never dropped.
5. The report never claims more randomness than the launches showed, and too few launches never pass.
6. A release that has lost a protection never passes, and a release that is compared with itself has lost nothing.
7. No process that the tool started is left running.
