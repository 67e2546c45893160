# namesake

namesake is a compressor for source text whose matches survive consistent renaming. It's for a teaching server that holds thousands of answers to the same exercises: two programs that differ only in their variable names are stored almost once. Every file comes back exactly, even one that isn't a valid program.

## Packing a folder

Build it from the top of this project, and put it on your path.

    $ stet build -o tmp/namesake
    $ export PATH="$PWD/tmp:$PATH"

`pack` makes a new archive of a folder, and `unpack` makes a new folder from an archive. `list` shows the files, and `explain` shows what one of them was copied from. The folder example/ has two answers that differ only in their names.

    $ namesake pack example tmp/example.nsk
    packed 271 bytes into 160
    $ namesake list tmp/example.nsk
           145  ann.toy
           126  bo.toy
    $ namesake explain tmp/example.nsk bo.toy
    34 tokens, 34 of them in 1 copy
    lines 2-8: 34 tokens from ann.toy, lines 2-8
      sum_even -> evens
      numbers -> xs
      total -> acc
      n -> x
    $ namesake unpack tmp/example.nsk tmp/restored

Without a file's name, `explain` shows the size of each stream. The exit code is 1 if the work failed, and 2 for a wrong command line.

A small archive can stand for more than fits in memory, so one that seems to need over half of it is refused. One that really takes under a fifth opens, on any number of cores. That's the machine's memory or the container's, or less if `STET_MEMORY=2G` says so. `--no-limit` reads a refused archive anyway.

**Unpacking has no limit on time or disk space.** An archive of 3 KB can stand for 1 GB, and `list` shows the sizes first.

**Permissions aren't kept.** An archive, and whatever is unpacked from it, is as readable as the umask allows, even if the files were private. `add` leaves the archive's own permissions as they are.

## Keeping a term

Begin with the archive of an empty folder, and add answers as they come in.

    $ mkdir -p tmp/empty tmp/monday/ex1 tmp/tuesday/ex1
    $ namesake pack tmp/empty tmp/term.nsk
    packed 0 bytes into 23
    $ cp example/ann.toy tmp/monday/ex1
    $ namesake add tmp/term.nsk tmp/monday
    added 1 file, 0 already there
    $ cp example/ann.toy example/bo.toy tmp/tuesday/ex1
    $ namesake add tmp/term.nsk tmp/tuesday
    added 1 file, 1 already there
    $ namesake list tmp/term.nsk
           145  ex1/ann.toy
           126  ex1/bo.toy

A file that's there with the same bytes is passed over, so an add can be run again. If a name is there with other bytes, or is a file on one side and a folder on the other, nothing is added. So each attempt needs a name of its own, unless you keep versions.

### The nightly add

If the server saves a resubmission over the last answer, add its live folder with `--versions`.

    $ echo 'print(sum_even([1, 2]));' >> tmp/tuesday/ex1/ann.toy
    $ namesake add --versions tmp/term.nsk tmp/tuesday
    ex1/ann.toy -> ex1/ann.toy~2
    added 1 file, 1 already there
    $ namesake add --versions tmp/term.nsk tmp/tuesday
    added 0 files, 2 already there

This line of a crontab does that at three each night, if namesake is on cron's path and both names are in your home folder.

    0 3 * * * namesake add --versions term.nsk answers

The first version keeps the plain name, and later ones end in `~2`, `~3` and so on. A file that's the same as its latest version is passed over, and a student who goes back to an earlier one gets a new version. To `list`, `unpack` and `explain` they're ordinary files, so `~10` is listed before `~2`. Versions are known by their names alone, and NOTES.md says what happens if the folder has such names of its own.

A name that's a file on one side and a folder on the other still stops the add.

The server can go on saving during any add. A file or a folder that has gone when it's wanted, such as `ann.toy.tmp`, is left out and isn't counted. `pack` stops at one.

### If an add goes wrong

An add that fails or is killed leaves the archive as it was or with the whole add, and there's nothing to clean up. Adds that run at once take turns. The lines for new versions are only printed once the add is saved. The new archive is written beside the old one and then takes its place, so the disk needs room for both.

## Limits

Here and below, a *twin* is a file that differs from another only in its names, and an *attempt* is one that changes a few of another's lines.

- A folder's own file that's named like a version is stored, so the highest number may not be the latest answer.
- A link, or a name that's too long for a version, stops every add until it's removed. So can a huge file that keeps changing, when memory is short.
- Binary files are slow, and a changed one is stored whole. 450 MB of pictures take over a minute to pack.
- A twin, an attempt or a version may pay for each unchanged comment, in either of the two formats that "How it works" describes. A very large program's first version may cost kilobytes.
- If `pack` or `add` can't print, it exits with 101, though the archive is saved.
- An earlier release may take a newer archive for damaged, so upgrade wherever archives are read.
- A temporary file that lasts through an add is stored like any other.
- A file whose path is over about 4,090 bytes stops `pack` and `add`.

## How well it does

| Input | Bytes | namesake | `xz -9e` |
|-|-:|-:|-:|
| A made-up term of 30,000 answers (test/make_term.py) | 78,330,651 | 3,391,637 | 15,827,408 |
| The top level of Python's library | 4,742,373 | 869,213 | 901,316 |
| Linux's C headers | 4,680,283 | 996,940 | 953,912 |

The term is generated to be full of renamed answers, so real work will gain less. The other two have few. xz was given the contents alone, without the files' names.

On four cores, the term packs in about 0.6 seconds and 38 MB, which includes reading it back. It unpacks in about 0.6 seconds and 23 MB, which includes syncing the disk. With a folder for each student and not for each exercise, packing takes about as long, and 53 MB.

A resubmission that changes one line of an answer usually takes 20 to 30 bytes, though an irregular name can add 250. The term with ten attempts at each answer is 769 MB, and packs into 8.6 MB in 9 seconds.

Built by 100 daily adds, the term is within 1% of the size that `pack` makes it. Adding one answer takes about 0.2 seconds. With ten attempts at each answer, adding 100 more takes about 1.2 seconds and 170 MB, most of that time to read the archive through.

A nightly add of the whole term's folder, in which a quarter of the answers have a line changed, takes about 2 seconds, and 17 bytes for each new version.

That speed is for files that are much alike. The other two inputs take 1 to 2 seconds and 70 MB each.

## How it works

An archive is a list of names (stored_name, name_list) and some *parts*, each of which can be read without the others. Files that are much alike are packed in parts called *blocks*, which are the *second format*. A block has a few megabytes, and each core packs one, so that only a few are in memory at a time (packer, sizing). Twins stay together, and so do the attempts at one piece of work, so many large ones make a larger block. The names in brackets are modules in src/.

1. Files are grouped by their punctuation, which renaming doesn't change (batches, grouping, kinship), and attempts are found by their lines (attempts).
2. Each file is split into streams of tokens, spacing and comments (scanner, dictionary).
3. Each name is replaced by the distance to its previous use, which renaming doesn't change either (window).
4. Hash chains find earlier passages with the same shape (chains, effort). What an attempt has left unchanged is copied from the closest earlier one, lined up by its layout if its lines have the same tokens (unchanged).
5. A passage is stored as a copy and a renaming table where that takes fewer bits than spelling it out (planner, speller). The token stream uses prefix codes, so both prices are exact (fields). A file that later ones are unlikely to be copied from is then forgotten (keeping).
6. Spacing is predicted from the author's habits and the copy's source (spacing), and each distinct word is stored once in a block (phrases).

Other files go through steps 2 to 6 with slower coders that need less to learn from. Those are the *first format*, in src/v1.

`add` decodes every part in memory, and finds the one that has each new file's twin, its earlier attempt or the files most like it (adder, homes). It packs just those parts again (repacker), so an archive that's been added to is in the same formats as any other. With `--versions`, it first compares each file with its latest version, and names the new ones (versions). If a file has gone, it begins again without it (live). Before the new archive replaces the old (turns), it's checked to have all the old files (audit).

The layouts are at the top of src/archive.stet, src/name_list.stet, src/block.stet and src/v1/archive.stet.

## The language

The answers are written in an invented language. Only its tokens matter here, and a file doesn't have to follow even these.

- **Keywords:** `fn let var const if else while for in return break continue and or not true false nil`.
- **Names:** any other run of letters, digits, underscores and bytes above ASCII that doesn't begin with a digit.
- **Literals:** numbers, and strings in single or double quotes, with backslash escapes, on one line.
- **Marks:** `( ) [ ] { } , ; : . .. -> = += -= *= /= == != < <= > >= + - * / % ! & | && ||`. Any other byte is a token by itself.
- **Comments:** from `#` or `//` to the end of the line, and from `/*` to `*/`.
- **Lines** end at a newline, a carriage return, or a carriage return and then a newline.

## What's proved

The compiler proves the statements below. They hold for both formats, unless they name one. None of them rules out a refusal, and only those under Panics rule out a panic. That ordinary files pack, add and unpack at all is only tested. So is all that `--versions` decides: which files have changed, and what their versions are called.

**Copies**

- Within each copy that's written or read, each old name maps to one new name, no two map to the same one, and every other token is unchanged. No archive, however it was made, gets another kind of copy past a reader.
- Each copy that's written, with its table, takes fewer bits than spelling out its tokens would in the codes that are in force. The price of a copy or a token is the number of bits that writing it adds.
- Comparing two passages' shapes gives the exact length for which the renaming holds. Finding passages to compare is only tested.

**Files**

- `pack` can't skip reading its archive back, and finding each file there, byte for byte, under its own name (see "What's checked on every run").
- `add`, with or without `--versions`, can't skip checking that its archive still has all the old files. That this check would notice a lost file is only tested, and so is that the new files are there.
- In the first format, joining undoes splitting, for any bytes.
- Nothing is unpacked from an archive whose checksum is wrong.

Those are about archives in memory. Reading the right files from a folder, saving the archive that was checked, and writing each unpacked file under its name are only tested.

**The disk**

- The program only writes by the library's calls that save a new file, build a folder and update a file, and by creating files that didn't exist. It never asks for a folder to be replaced.
- Only `add` updates a file, and that's the archive that it was given. That the library replaces it in one step, and that adds take turns, are only tested.
- `add` prints nothing to standard output until its work has ended without an error, so a refused add shows no versions. That the versions it prints really were saved is only tested.
- When `unpack` creates files without the library, it does so in a folder that it found empty, inside the `.partial-tree-of-NAME` beside its target. That this folder then becomes the target, that no name can lead out of it, and that the library's calls overwrite nothing, are only tested.

**Panics**

- On any bytes, the lexer and the scanner always move forward and never panic, unless a block has 2^31 distinct words.
- No bytes make the second format's readers panic: the list of names and parts, and a block's words, tokens, spacing and comments. That leaves out a count that passes 2^56, a list of 2^31 words, and a check that each code is rebuilt before a symbol has four million uses.
- No bytes make the first format's decoders of words, tokens, spacing and comments panic, nor its joining. That leaves out a count that passes 2^56, and building and reading its Huffman codes.
- No whole command is proved free of panics. The rest of packing and adding, the code that calls those decoders in turn, and the reports aren't covered. Nor is running out of memory or time.

## What's checked on every run

- Every file returns exactly: before it saves anything, `pack` unpacks each block in memory and compares it with the files, and then reads the names and blocks back from the archive. It's proved that nothing that makes a block or an archive can skip its check. That the checks always pass is tested, on random bytes and broken programs.
- `add` reads back each part that it packs, as `pack` does. Then it compares the two archives: each old file has to be under the same name, in a block that's unchanged or with the same size and CRC-32.
- The proof of a block's matches relies on two checks: that a file's tokens have no end mark before the last, and that only whole files are forgotten.
- Unpacking compares the files with a checksum of the originals.
- The decoders count what they make against the limit on memory. The count is rough. It leaves out `explain`'s own lists, and the coders' tables, which take up to 8 MB on each core. `add` also counts what it takes to pack old files again, but not the new ones.

## What's only tested

Tests try the statements below on many inputs, but nothing proves them.

**Packing and unpacking**

- Blocks split files just as the first format's plain code does, and join them again.
- Archives from earlier releases still open. test/archives has one for each change of format, and the first two are large enough for their codes to adapt as they do over a term.
- The same files give the same archive, on one core or on several.
- Folders are read and written correctly, and a crash or a full disk leaves the output whole or absent.
- The way that lines end changes neither their numbers nor which files are attempts.
- `explain` shows a block's copies in the right places (a `tested claim`).
- A forged archive can't cause a panic in the code that the proofs leave out.

**Adding**

- A crash or a full disk leaves an add whole or undone. Adds that run at once all land, and the archive keeps its permissions.
- Adds give the names and files that packing them all at once would, find the first clash, and give the same archive on any number of cores.
- `--versions` keeps every change in order, a version's name can be unpacked, and the same add again adds nothing.
- An add keeps every file that stays, whatever goes from the folder and whenever. Other failures still stop it.

**Size, time and memory**

- A twin costs little more than its new names, and an attempt or a version little more than its changed line, even when the original came in an earlier add. A term that's built by adds stays small.
- A term packs in seconds, and the work of packing is in step with the input, even for a list of words. Thousands of nested folders take seconds at most, and are kept.
- Tables of results and pictures are parted, and real twins aren't. Many copies of a long file unpack in the memory of a few.
- The limit on memory catches an archive that swells, and lets one through that fits, on any number of cores.

## Working on it

A change has to pass `stet prove --thorough`, and then `stet test --thorough --scripts`. NOTES.md has the rules that it has to keep.

A module's tests are beside it, and share the texts in src/samples.tests and the archives in src/fixtures.tests. The tests in src/commands run the whole command on a simulated machine, and the scripts in test/ run it on a real disk.

Some code looks like a copy because it checks other code, and has to stay apart from that. audit checks the add, `streams.split` checks the scanner, and `shapes.History` checks the window. The same goes for each spec function and each test's model. The two formats also keep their own coders.

Four scripts measure real memory, and take too long to run with the tests. slow/memory_limit.py compares the limit with what reading and adding take, slow/tables.py packs thousands of tables, slow/pictures.py packs 1,500 pictures, and slow/growing.py checks the sizes and times of adds to the whole term. Run one as in `PROGRAM=tmp/namesake slow/tables.py`.
