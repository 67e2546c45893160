# Notes

## Open questions
- SPEC.md doesn't define the invented language, so README.md gives the tokens that were chosen for it. If the real one has other keywords or comment marks, its files still return exactly, but pack less well.
- SPEC.md doesn't say how to measure "beats spelling out the tokens". Here a copy, with its table, has to take strictly fewer bits of the token stream than its tokens would, in the code that's in force at that point. Spacing and comments don't count on either side.
- "A whole term's work" is taken to be about 30,000 answers and 80 MB.
- Nothing says how much size may be given up for speed. On such a term, blocks are slightly smaller than the first format. They were up to a sixth larger with fewer or more varied answers, and half as large again for thousands of identical files. Thousands of empty files take a few bytes each.
- Nothing says what to do with an archive that stands for more than fits in memory, and a forged one can't be told from an honest one. Both are refused, unless `--no-limit` is given. So a sound archive, even an old one, may need that option on a machine that's small for it, and `pack` doesn't warn of that. Should it?
- Should files that look like twins ever be parted? They never are, so that they're stored once, but then a block has no limit on its size, and `pack` holds all of it. Data files with the same number of words and no brackets or operators look like twins too. A term with 500 different tables of 210 KB takes 18 seconds and 2.6 GB to pack, and needs `--no-limit` on a machine with 2 GB. Parting them would bound the memory, and store a true twin once in each block.
- Should unpacking have a limit on time or disk space? It has none, and an honest archive of 3 KB can stand for 1 GB. `list` shows the sizes first.
- Should private files stay private? Permissions aren't kept, so an archive and what's unpacked from it are as readable as the umask allows.
- How little is "little more" in rule 4? A twin takes at least a bit for each distinct name, even one that's kept, and in a block for each comment. Those take several bits until the codes have met a few twins. So the second copy of a program of 500 declarations takes a seventh as much as the first, and later ones a fortieth. Doing better needs a new format.

## Rules that must always hold
1. Every file comes back exactly, under its own name, even one that isn't a valid program.
2. Within a copy, each old name maps to one new name, and no two map to the same one.
3. A copy is used only when it beats spelling out the tokens.
4. A program that differs from an earlier one only in its names costs little more than those names.
5. A damaged archive is refused, and never unpacked as wrong files.
6. Nothing that's already on the disk is overwritten, and unpacking writes only inside its new folder.
7. A whole term's work packs in seconds.
8. An archive that any earlier release wrote still opens.

## Other rules
- An archive keeps the names and contents of files, and empty folders. It doesn't keep permissions, owners or times.
- `pack` refuses a folder that holds a link, a pipe or a device, and doesn't leave it out. It also refuses the leftovers of an interrupted save, such as `.partial-tree-of-x`, since those names can't be unpacked.
- The archive that `pack` writes and the folder that `unpack` writes mustn't exist yet.
- An archive may take about half of the memory, shared equally among the parts that can be read at once, which is one for each core. `explain` may refuse a block that `unpack` accepts, as it holds all of a block's files.
- The same files always give the same archive.
- Files go in blocks if there are at least 64, and no more than a quarter of their bytes are in files that are unlike any before them. Other files get the first format, which is many times slower.
- The first release can't open an archive that has a block, or that has more than one part of about 16 MB in the first format.
- A copy's source is in its own block or part. Files of 128 bytes or more that differ only in their names are put in the same one.
- A file that has a zero byte isn't treated as source text, and is stored as one literal.
- A file that has one statement over and over, such as a list of words, takes time in step with its size. For that, the search for copies is rationed, and may miss one there.
- A copy fills part of just one file, and has at most 65,535 tokens. A longer file takes several.
- `explain` counts the end of each file as a token.
- `list` shows an empty folder with a slash after its name, and replaces control characters in names.
