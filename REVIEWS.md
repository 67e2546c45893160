# Reviews

## 2027-01-09, at 551adc2

No file was lost or changed in anything that I tried. The bugs are in what a version costs, and in one exit code.

**Tried, and sound:** about 4,900 random adds with `--versions`, with names such as `a~2`, `a~02`, `a~2~2`, folders and bytes that aren't UTF-8, and each one that succeeded unpacked and repeated. 100 nights of resubmissions to 2,000 answers (17 bytes a version). Fifteen terms built by adds (at most 4.2% over `pack`). Three adds at once while the folder changed, killed adds, and 1,500 forged archives. Archives cut short, behind links, in pipes and inside the folder. Very deep paths, 20 kinds of runaway output of up to 50 MB, and one-line changes to Python's library.

### Bugs

For 1 to 3, write the first text to `live/f` and run `pack live t.nsk`. Then write the second to `live/f` and run `add --versions t.nsk live`. The cost is how much t.nsk grows. The right answer is some tens of bytes: "A version that changes one line costs little more than that line" (TICKET.md, and rule 13 of NOTES.md). Packing both texts at once costs the same, against rule 9. The inputs are in Python, and each line ends with a newline.

**1. Where lines have the same tokens, and differ in their spacing or comments, a one-line change costs about as much as the rest of the file.**

- A board of stars and spaces, with one star added:

      random.seed(1)
      first = ["".join(random.choice("*  ") for _ in range(80)) for _ in range(200)]
      second = first[:5] + [first[5].replace(" ", "*", 1)] + first[6:]

  The first packs into 2,204 bytes, and **the version costs 1,925**. It's 1,014 for the same change in row 100, and 24 in the last row. With dots for the spaces it's 13. Beside 2,000 answers of the term it's 1,931, and beside 300 it's 2,418.
- A program, with one line put in:

      first = [f"step();  # move {i}" for i in range(500)]
      second = first[:5] + ["step();"] + first[5:]

  The first packs into 265 bytes, and **the version costs 501**. Deleting a line costs 494.

**2. In the first format, a file that's nearly all comment lines pays about a byte for each unchanged one, in every version.** NOTES.md allows a cost for each comment only in a block.

    first = [f"# step {i}" for i in range(3000)] + ["print(1);"]
    second = first[:-1] + ["print(2);"]

The first packs into 922 bytes, and **the version costs 3,102**. So does each later one, about. The term's first answer, with its 139 lines commented out by `# ` and the same last line, costs 120.

**3. The first version of a large program can cost thousands of bytes.** Run `test/make_term.py live 4 500`. Join every tenth answer, in order of their names, with newlines, as `live/exercise_01/z.toy` (500,808 bytes), and pack. Then append `print(7);` and a newline to it. **The version costs 11,073 bytes**, though the whole file took under 30,000. Later versions of such a file cost about 300. NOTES.md allows a one-off cost only when a part passes 8 MB or 3 million tokens.

**4. An add that has been saved exits with 101 if its output can't be written,** as when cron's log is on a full disk. `add --versions t.nsk live >/dev/full` says "The program couldn't write its standard output", and so does `pack`. README.md gives 1 and 2 as the codes for failure, and `list` exits with 1 there. The archive is sound.

### For the owner to decide

Most of these are in NOTES.md or follow from it. In the first three the archive is safe, but nobody's work is added, so an answer that's saved over before the next good add is never kept.

- **Should a file that vanishes during the add stop it?** A server that writes `x.tmp` and renames it over an answer makes the add fail with `"…/x.tmp": no such file or folder`. That was 3 adds in 40, with about five saves a second to a term of 10,000.
- **Should one link in the live folder stop every add,** until someone removes it? It does: `"link" is neither a file nor a folder`.
- **Should one student's runaway output stop every add?** With `STET_MEMORY=1G`, and the numbers 0 to 999,999 as a file in that term, with a line changed each night, the fifth night's add and all later ones were refused as too large. The first night took 2 seconds and the fourth 12.
- **Can the highest number be trusted as the latest?** This is the open question in NOTES.md. With a stray `ann.toy~20` in the folder, the real latest was `ann.toy~10`, and nothing said so. Whoever marks the highest marks the wrong file.
- **Are these costs of a version acceptable?** One line changed in an answer that's all inside `/* */` cost 1,132 bytes in a block. A short line added to 20 MB of random bytes cost 20 MB. A version of a 3,000-line program with the same three comments scattered through it cost 600 to 1,700 bytes in a block, and was still dear after several versions.

## 2027-01-09, at ef89a1d

The review above was mostly of `add --versions`, so this one is of `pack`, `unpack` and `explain`. Again no file was lost or changed. The bugs are in time, memory and size, and all three need unusual input.

**Tried, and sound:** about 900 random folders of broken programs, some with files of around 65,535 tokens, each packed and unpacked, with the lines and names that `explain` gave looked up in the files. Every byte in a name. Archives from four earlier commits, the first release included, listed, added to and unpacked. Whole terms of empty, identical, tiny and randomly named answers, and with some in UTF-16. A term in which no two answers are alike (18 seconds and 500 MB). Twins of up to 2.6 MB, and attempts at a shared template. The limit on memory, from both sides, with eleven kinds of honest archive. Files replaced or growing during a pack, packs and unpacks at once, killed unpacks, umasks, and limits on open files and on a file's size.

### Bugs

The inputs are in Python.

**1. Some thousands of nested empty folders hold up `pack` and `add` for minutes.** A student's program that makes a folder and enters it in a loop leaves those.

    os.makedirs("live"); os.chdir("live")
    for _ in range(4000): os.mkdir("d"); os.chdir("d")

`pack live t.nsk` should take about a second at most: `tar` takes 0.13 seconds, and unpacking the archive takes 0.3. **It took 133 and 166 seconds** in two runs, with nothing printed meanwhile. A depth of 2,000 takes 0.2 seconds, 2,500 takes 18, and 3,000 takes 41. With 3,000 beside 2,000 answers, `add --versions` took 59 seconds, and 43 more when it was run again with nothing to add. So every night's add pays for it.

**2. Different binary files that only look like twins are all held in memory at once, and their archive is then refused.** These are black and white pictures, as a drawing exercise might write:

    random.seed(1)
    for i in range(1500):
        pixels = bytearray(300_000)
        for at in random.sample(range(299_000), 300): pixels[at:at + 100] = b"\xff" * 100
        open(f"live/{i}.pgm", "wb").write(b"P5\n600 500\n255\n" + pixels)

NOTES.md says "Files that only look like twins are parted", and that a part in the first format "has up to about 16 MB". So memory should level off, as it does if each header has a comment of 60 random brackets and semicolons. Then `pack` takes 434 MB, and `list` takes 252 MB and works with `STET_MEMORY=1G`. Without the comments, **`pack` took 2,167 MB, and `list` refused the archive even with `STET_MEMORY=2G`**. With 500 pictures, `pack` took 748 MB and `list` refused at 1G.

**3. If lines end with a carriage return alone, an attempt costs as much as a new answer, and `explain` gives wrong lines.** The lexer does end a comment or a string there. Run `test/make_term.py term 4 500`, and join each answer's lines again with `\r`. Pack those, and pack them again with a copy of each under `late/`, in which one random line is `print(7);`. By rule 9 an attempt should cost little more than that line, and with `\n` or `\r\n` it's under 29 bytes. **It cost 107 bytes**, where the first answer cost 111. With `\r` for each `\n` in example/, `explain` says `line 1: 34 tokens from ann.toy, line 1`, and not lines 2-8.

### For the owner to decide

- **Is it acceptable that binary files make even `list` slow?** With 450 MB of the pictures above, parted as they should be, `pack` took 123 seconds and `list` 62. 60 MB of random bytes, which stood in for screenshots, took 11 seconds to pack and didn't shrink. README.md gives no time for such files.
- **Should a twin pay for comments that it hasn't changed?** This is the last review's question about repeated comments, but it touches rule 4 too. With four words out of sixteen as a comment on every line of 2,000 answers, a copy with one name changed cost 188 bytes, and an exact copy 186. Without those comments they cost 23 and 20. NOTES.md allows "at least a bit" for each.
