# namesake

A compressor for source text whose matches survive consistent renaming. Two programs that differ only in their variable names are stored almost once.

    stet build -o tmp/namesake && export PATH="$PWD/tmp:$PATH"

    $ namesake pack example tmp/example.nsk
    packed 271 bytes into 160
    $ namesake list tmp/example.nsk
           145  ann.toy
           126  bo.toy
    $ namesake explain tmp/example.nsk bo.toy
    34 tokens, 34 of them in 1 copy
    lines 2-8: 34 tokens from ann.toy, lines 2-8
      sum_even -> evens
      numbers -> xs
      total -> acc
      n -> x
    $ namesake unpack tmp/example.nsk tmp/restored

Without a file's name, `explain` shows the size of each stream. The exit code is 1 if the work failed, and 2 for a wrong command line.

## How well it does

| Input | Bytes | namesake | `xz -9e` |
|-|-:|-:|-:|
| A made-up term of 10,000 answers (test/make_term.py) | 26,792,828 | 1,179,287 | 5,500,656 |
| The top level of Python's library | 4,698,388 | 870,165 | 901,692 |
| Linux's C headers | 4,090,343 | 879,199 | 844,704 |

The term is generated to be full of renamed answers, so real work will gain less. The other two have few. xz was given the contents alone, without the files' names.

On four cores, the term packs in about 4 seconds, which includes reading it back, and unpacks in about 2. Everything is held in memory, which came to 350 MB.

## How it works

1. Each file is split into streams of tokens, spacing and comments (lexer, streams).
2. Each name is replaced by the distance to its previous use, which renaming doesn't change (shapes).
3. Hash chains find earlier passages with the same shape (chains).
4. A passage is stored as a copy and a renaming table where that takes fewer bits than spelling it out (planner, transcript, token_stream). The token stream uses Huffman codes, so both prices are exact (codebook).
5. Spacing and comments are predicted from the copy's source and the author's habits (spacing, comments), and each distinct word is stored once (word_lists).

The archive's layout is at the top of src/archive.stet.

## The language

Only its tokens matter, and a file doesn't have to follow even these.

- **Keywords:** `fn let var const if else while for in return break continue and or not true false nil`.
- **Names:** any other run of letters, digits, underscores and bytes above ASCII that doesn't begin with a digit.
- **Literals:** numbers, and strings in single or double quotes, with backslash escapes, on one line.
- **Marks:** `( ) [ ] { } , ; : . .. -> = += -= *= /= == != < <= > >= + - * / % ! & | && ||`. Any other byte is a token by itself.
- **Comments:** from `#` or `//` to the end of the line, and from `/*` to `*/`.

## What's proved

- Within each copy that the planner chooses, each old name maps to one new name, no two map to the same one, and every other token is unchanged.
- Each of those copies, with its table, has a lower price than spelling out its tokens. That a price is the number of bits that get written, and that the writer follows the plan, are only tested.
- Comparing two passages' shapes never stops short while the renaming still holds. Finding passages to compare is only tested.
- The lexer never panics and always moves forward, on any bytes.
- Nothing is unpacked from an archive whose checksum is wrong.
- The program only writes to the disk by the library's calls that save a new file and build a folder. That those overwrite nothing is tested.

## What's checked on every run

- Every file returns exactly: `pack` unpacks the archive in memory and compares it with the files before it saves anything. It's proved that this check can't be skipped. That it always passes is tested, on random bytes and broken programs.
- Unpacking refuses any copy that isn't one to one, and compares the files with a checksum of the originals.

## What's only tested

- The sizes, that a renamed program costs little more than its new names, and that a term packs in seconds.
- Reading and writing folders, including that a crash or a full disk leaves the output whole or absent, and that an archive can't write outside its folder.
- That a forged archive can't make the decoders panic. A small one can still stand for more data than fits in memory.
