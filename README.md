# namesake

A compressor for source text whose matches survive consistent renaming. Two programs that differ only in their variable names are stored almost once.

    stet build -o tmp/namesake && export PATH="$PWD/tmp:$PATH"

    $ namesake pack example tmp/example.nsk
    packed 271 bytes into 160
    $ namesake list tmp/example.nsk
           145  ann.toy
           126  bo.toy
    $ namesake explain tmp/example.nsk bo.toy
    34 tokens, 34 of them in 1 copy
    lines 2-8: 34 tokens from ann.toy, lines 2-8
      sum_even -> evens
      numbers -> xs
      total -> acc
      n -> x
    $ namesake unpack tmp/example.nsk tmp/restored

Without a file's name, `explain` shows the size of each stream. The exit code is 1 if the work failed, and 2 for a wrong command line.

## How well it does

| Input | Bytes | namesake | `xz -9e` |
|-|-:|-:|-:|
| A made-up term of 30,000 answers (test/make_term.py) | 78,330,651 | 3,391,637 | 15,827,408 |
| The top level of Python's library | 4,742,373 | 869,213 | 901,316 |
| Linux's C headers | 4,680,283 | 996,946 | 953,912 |

The term is generated to be full of renamed answers, so real work will gain less. The other two have few. xz was given the contents alone, without the files' names.

On four cores, the term packs in about 0.55 seconds and 35 MB, which includes reading it back. It unpacks in about 0.6 seconds and 23 MB, which includes syncing the disk. With a folder for each student and not for each exercise, packing takes about as long, and 53 MB.

That speed is for files that are much alike. The other two inputs take 1 to 2 seconds and 70 MB each.

## How it works

Files that are much alike are packed in *blocks* of a few megabytes, one on each core, so that only a few are in memory at a time.

1. Files are grouped by their punctuation, which renaming doesn't change (packer, kinship).
2. Each file is split into streams of tokens, spacing and comments (scanner, dictionary).
3. Each name is replaced by the distance to its previous use, which renaming doesn't change either (window).
4. Hash chains find earlier passages with the same shape (chains).
5. A passage is stored as a copy and a renaming table where that takes fewer bits than spelling it out (planner, speller). The token stream uses prefix codes, so both prices are exact (fields).
6. Spacing is predicted from the author's habits and the copy's source (spacing), and each distinct word is stored once in a block (phrases).

Other files go through steps 2 to 6 with slower coders that need less to learn from. Those are the *first format*, in src/v1.

The layouts are at the top of src/archive.stet, src/block.stet and src/v1/archive.stet.

## The language

Only its tokens matter, and a file doesn't have to follow even these.

- **Keywords:** `fn let var const if else while for in return break continue and or not true false nil`.
- **Names:** any other run of letters, digits, underscores and bytes above ASCII that doesn't begin with a digit.
- **Literals:** numbers, and strings in single or double quotes, with backslash escapes, on one line.
- **Marks:** `( ) [ ] { } , ; : . .. -> = += -= *= /= == != < <= > >= + - * / % ! & | && ||`. Any other byte is a token by itself.
- **Comments:** from `#` or `//` to the end of the line, and from `/*` to `*/`.

## What's proved

- Each copy that a planner chooses, with its table, has a lower price than spelling out its tokens. That a price is the number of bits that get written, and that the first format's writer follows its plan, are only tested.
- Nothing is unpacked from an archive whose checksum is wrong.
- The program only writes to the disk by the library's calls that save a new file and build a folder, and by creating files that didn't exist. That the library's calls overwrite nothing, and that those files go in the folder that's being built, are only tested.

These are proved for the first format alone:

- Within each copy that's chosen or unpacked, each old name maps to one new name, no two map to the same one, and every other token is unchanged.
- Comparing two passages' shapes never stops short while the renaming still holds. Finding passages to compare is only tested.
- The lexer never panics and always moves forward, on any bytes.

## What's checked on every run

- Every file returns exactly: before it saves anything, `pack` unpacks each block in memory and compares it with the files, and then reads the names and blocks back from the archive. It's proved that nothing that makes a block or an archive can skip its check. That the checks always pass is tested, on random bytes and broken programs, and so is that each block is given the right files.
- Unpacking refuses any copy that isn't one to one, and compares the files with a checksum of the originals. As `pack` reads everything back, it can't save such a copy either. For blocks, that no such copy gets past this check is only tested.

## What's only tested

- That blocks split files and compare shapes just as the first format's plain code does.
- That archives from the first release still open.
- The sizes, that a renamed program costs little more than its new names, and that a term packs in seconds.
- Reading and writing folders, including that a crash or a full disk leaves the output whole or absent, and that an archive can't write outside its folder.
- That a forged archive can't make the decoders panic. A small one can still stand for more data than fits in memory.
