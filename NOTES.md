# Notes

## Rules that must always hold
1. Every file comes back exactly, under its own name or its version's, even one that isn't a valid program.
2. Within a copy, each old name maps to one new name, and no two map to the same one.
3. A copy is used only when it beats spelling out the tokens. With its table, it has to take strictly fewer bits of the token stream, in the codes that are in force. Spacing and comments don't count.
4. A program that differs from an earlier one only in its names (a *twin*) costs little more than those names. An attempt or a version that changes one line costs little more than that line. Both hold even if the original came in an earlier add.
5. A damaged archive is refused, and never unpacked as wrong files.
6. Nothing that's already on the disk is overwritten, except that `add` replaces its archive. So the archive that `pack` writes and the folder that `unpack` writes mustn't exist yet, and unpacking writes only inside that folder.
7. A whole term's work, which is about 30,000 answers, packs in seconds.
8. An archive that any earlier release wrote still opens, with no option if it fits with room to spare.
9. No add, finished or not, loses or changes a file that the archive already had. The archive is as it was or has the whole add, and adds that run at once take turns.
10. A file that's in the folder, unchanged, throughout a successful add is in the archive afterwards, whatever else comes and goes.
11. Running the same add twice in a row adds nothing the second time, with `--versions` too.

## Other rules

### Folders and reports
- An archive keeps the names and contents of files, and empty folders. It doesn't keep owners or times.
- `pack` and `add` refuse a folder that holds a link, a pipe or a device, or the leftovers of an interrupted save, such as `.partial-tree-of-x`, whose names can't be unpacked. `add` also refuses a folder that holds the archive.
- The same files always give `pack` the same archive, and so do the same adds in the same order. Those two archives may differ, but `list` and `unpack` give the same for both.
- `list` shows an empty folder with a slash after its name, and replaces control characters in names.
- `explain` counts the end of each file as a token.

### Adds
- `add` passes over an empty folder if the archive has that folder, empty or not. A new empty folder is added, but isn't counted. If nothing is new, the archive isn't rewritten.
- Of several names that clash, the error gives the first in byte order, with no slash after it.
- `add` reads all of the archive, so it refuses damage anywhere in it, and does so before it reports a clash. It also refuses an archive with a name that `unpack` would refuse.
- A file whose place a folder has taken, or the other way around, counts as gone. A folder that's left empty is kept, and a file that comes during an add may wait for the next. Any other failure to read stops the add, and so does a FOLDER that's missing.
- When a file goes, the add begins again without it, and so takes longer. If that happens twice, it first reads the folder's files into memory, up to an eighth of it, so that it needn't begin again for those.
- `add` needs permission to write the archive and its folder, even if nothing is new. It follows a symbolic link to the archive, but another hard link keeps the old archive. If another program changes the archive meanwhile, the add fails, unless that's in the last instant.

### Versions
- `NAME~N` is a version of NAME if N is 2 or more, with no leading zero, so a file called `a~2` has versions of its own, from `a~2~2`. The latest has the highest number, and a new one gets the number after the highest in the archive or the folder. The lines for new versions are in byte order of the folder's names.
- A file of the folder's own that's named like a version, such as `a~2`, is stored under that name. While it's in the folder unchanged, it isn't taken for `a`'s latest version. If the archive has `a~2` but no `a`, a new `a` gets its plain name. Unless it's the same as that latest version, it's also stored as `a~3`, and counts as two files, or the next add would take it for a student's going back.
- A new version's name that's a folder's, on either side, is a clash. One that couldn't be unpacked, as its last step is over 255 bytes or its path is over 4,093, refuses the add too.

### Parts and copies
- Files go in blocks if there are at least 64, or that many with the same punctuation, and no more than a quarter of their bytes are in files that are unlike any before them. Other files get the first format, which is many times slower, in parts of up to about 16 MB or 3 million tokens.
- A copy fills part of just one file, from a source in the same part, and has at most 65,535 tokens. A longer file takes several.
- Attempts are found by their lines, however those end. They're files of 128 bytes or more that differ in up to about ten lines, and have at least two fifths of their bytes in common.
- Twins of 128 bytes or more share a part, but files that only look like twins are parted. Attempts at one piece of work share a part too, unless it has passed 12 MB and has a file for each 16 bytes of the next one, which is then spelled out again. So hundreds of twins or attempts at one very large file make a large part, and are held in memory together.
- A new version goes in the part that has its previous one, however small it is, unless it's a twin or a close attempt of a file elsewhere. An add that takes a part past 8 MB or about 3 million tokens cuts it, which costs some tens of kilobytes, once, and may part a version under 128 bytes from its previous one.
- A file that has a zero byte isn't treated as source text, and is stored as one literal.
- The first release can't open an archive that has a block, or more than one part in the first format. Releases up to the one that brought `--versions` may take an archive for damaged if it has versions, or a block in which a file has 100 comments or more.

### Sizes
- A twin or an attempt takes at least a bit for each distinct name, even one that's kept, and in a block for each comment, unless it has 100 or more that come in the order of their first use. Those take several bits until the codes have met a few twins. A comment is stored whole, so changing one line of a long `/* */` costs that whole comment.
- With ten attempts at each of 2,000 answers, a later attempt takes at most 35 bytes on average, whether they're named by student or by arrival, and however their lines end. An attempt's irregular name, such as `student_0362.toyx.new`, can add 250 bytes to the list of names.
- A one-line change to a board of 200 rows of stars and spaces, or to 500 like statements with numbered comments, usually costs at most 100 bytes, alone or beside 2,000 answers. Beside those answers, a version of some random boards named `a.txt` costs up to 126.
- Some size is given up for speed. Blocks can be a sixth larger than the first format for few or varied answers, and half as large again for thousands of identical files.
- A term that's built by adds is at most a twentieth larger than `pack` makes it, whether they're daily, of one answer, or of another attempt at every answer.

### Time and memory
- Ten attempts at each of 2,000 answers pack in under two seconds, and 4,000 empty folders, each inside the last, are packed or added in under five.
- A file that has one statement over and over, such as a list of words, takes time in step with its size. For that, the search for copies is rationed, and may miss one there.
- On four cores, adding an answer to the term takes under a second. With ten attempts at each answer, adding 100 more at one exercise takes at most a third of the time of packing, and 300 MB. Adding to a large part in the first format takes seconds, and an archive of one part is always packed again whole.
- On four cores, a term with 2,000 different tables of 210 KB packs in under 1 GB. So do 1,500 different pictures of 300 KB, and their archive lists and unpacks in 1 GB.
- A part that needs more than one core's share of the memory is read by itself, after the others, which is slower.
- `explain` holds all of a block's files, and `add` needs more memory for the parts that it packs again, so either may refuse an archive that `unpack` accepts.
- A forged archive that stands for too much can't be told from an honest one, so both are refused. `pack` doesn't warn that an archive may need `--no-limit`.
