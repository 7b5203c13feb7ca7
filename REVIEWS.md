# Reviews

## 2027-01-07, at 11dc280: no bug found

### What I tried
All of it was from programs that add the package, as a user's would.
- 1.2 million random calls of every kind, beside a Python model of the rules in README.md and NOTES.md. The memories had 0 to 600 bytes and 1 to 30 areas, and many requests were at the edge of a gap or of the spare bytes, or one past it. Every content, start, gap, reserve, refusal and total matched exactly.
- Areas and positions that don't exist, backward ranges, negative sizes, an area named twice and a memory of no areas. Each panics. Requests of 2^56 bytes, and 200 reserves of that size, are refused as README.md says.
- Passing the memory's own bytes back to it, and holding an editable area across a repack. The compiler refuses both. Editing a copy of a memory leaves the original alone.
- A 9 GiB memory, with two areas of over 4 GiB, repacked three times and filled to the last byte. It took 8 s, and the bytes were intact.
- README.md's examples, its counts of repacks, and the demo. They're as it says.

### For the owner to decide
None of these breaks a rule.
1. **Areas that grow by the recipe in "Grow several areas, or none" get no gap for their growth.** A repack there happens while their reserves are above their sizes, so they count as having grown by 0. In 24,000 bytes, with 12,000 in area 5, I ran 1,000 steps that each add 6 bytes to area 0 and 4 to area 1, and then push a byte on area 2. With the recipe that took 140 repacks, which moved 2,001,185 bytes. With plain calls it took 3, which moved 28,955. README.md gives the rule, but not this cost.
2. **Two stacks with no reserves can repack at every turn,** as README.md says under Speed. With 23,500 of 24,000 bytes in area 5, putting 9 bytes on areas 0 and 11 in turn and removing them took 1,001 repacks for 1,000 turns, and moved 23.5 MB. A calculator would feel that.
3. **`insert` and `replace_range` can't take bytes that are already in the memory,** as `extend_from` can. So storing a value from the operand stack into a list needs a copy outside the memory first.
4. **Thousands of areas are slow,** as README.md says. Filling 1 MiB a byte at a time took 4 s with 10,000 areas, and naming 100,000 areas in one `set_reserves` took 2 s. A dozen areas filled 16 MiB in 0.1 s.
5. **A refused replacement keeps the old bytes,** which removing and then inserting wouldn't. That's still the open question in NOTES.md, and it behaves as described there.

## 2027-01-07, at cd34eaa: no bug found

### What I tried
I looked where the review above didn't, mostly from a program that adds the package.
- Every layout that tiny memories can reach, with up to 12 bytes in 1 or 2 areas, 6 in 3, and 4 in 4. From each of those 2 million, I made every insertion, removal, replacement and `extend_from`, and set every reserve and pair of reserves, including ones that don't fit. In 1.6 billion calls, the contents, refusals, repacks, bytes moved and fairness of the gaps all kept to the rules.
- Other builds. The smaller of those memories gave the same results in a development build, in a release and as JavaScript. A 700 MB memory and requests of 2^56 bytes gave the same answers as JavaScript as they do natively. The package also publishes, and `stet prove deps` passes in a program that adds it.
- 30 ways to combine calls, such as `push(0, pop(1) else 0)`, an argument that itself repacks, and growing one area in a loop over another. Each was either right or refused by the compiler, apart from one that shrank an area after naming a position in it, which rightly panics.
- An area that's named twice, or doesn't exist, at the end of a list of up to 20,000 reserves. It panics even in a development build, which says that it may skip a check over a long list.
- Twelve tasks filling one memory through a shared port. They got every byte between them, and each area held its own.
- Loops of small reads, copies and replacements, in 1 MB and in 16 MB. The time per call didn't grow with the memory. The benchmark's counts of repacks are as README.md says, and a push and its pop took 3 to 8 ns, where Lists took 3 to 5.

### For the owner to decide
None of these breaks a rule.
1. **A memory can't be saved as a whole.** A caller's record that holds a `Memory` can't be `Bytes`, and `==` doesn't work on it. A caller can save each area's bytes and reserve and add them to a new memory, but not its gaps, growth or totals. README.md doesn't mention saving.
2. **README.md's 35 repacks to fill 32 KiB aren't the worst case, even if nothing shrinks.** When the 12 areas took turns to add one byte more than their gaps, the fill took 657 repacks, which moved 213 times the memory's size. That needs requests chosen to hurt, since turns of 300 bytes took 2.
3. **A refusal writes its two numbers differently.** In `Memory(24_000)`, adding 22,800 bytes and then 1,500 gives "out of memory: wanted 1,500 bytes, with 1200 spare".
