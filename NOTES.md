# Notes

## Rules that must always hold
1. A kind of mistake is called caught only if no instance of it can pass.
2. Every weakness comes with two valid codes that show it.
3. A reading is a valid code that agrees with what's legible. With `--printed`, it's also one that was
   printed. Only `repair --misread` forgives a look-alike, and in one character at most. With `--printed`
   or with no `?`, it forgives none if anything fits as typed. Otherwise the codes that fit as typed and
   those that fit with one look-alike are all readings.
4. A code is repaired exactly when it has one reading and, with `--printed`, at most half of its
   characters are `?` or brackets. Otherwise only readings are listed, and none is left out without
   saying so.
5. With `--printed`, `check` calls a code valid only if it was printed.
6. A completed code is valid, and begins with the body that I gave.
7. If `design` says "Every body can be completed.", then `complete` gives every body a code.
8. `design` never exits with 0 for a scheme that lets one wrong character through.
9. A run that's saved has exactly the number of codes that I asked for, all valid, none twice, and
   none that I said was printed.
10. A saved scheme or run is never overwritten, since printed codes depend on it.

## Other rules that a user would notice

### Alphabets, codes and options
- An alphabet has at least two visible characters, none twice, and no space, `-`, `,`, `?`, `[` or `]`.
  Nor can it have U+FFFD, which is what input that isn't UTF-8 is read as.
- Spaces and hyphens in a code are ignored, and so are blank lines of input. Case is ignored unless
  the alphabet has both capitals and small letters. A letter that's the other case of two of its
  characters, as Σ is of σ and ς, is refused and not guessed.
- A character that isn't in the alphabet is refused, whether it's typed or given as a look-alike.
- Inside `[…]` and in a group of look-alikes, a hyphen is refused, since it might be meant as a range.
- `--mistakes`, `--look-alikes` and `--printed` can be given more than once, and they add up. Any
  other option that takes a value is refused if it's repeated, but a flag isn't.
- Lists of weaknesses and of readings stop at 20 unless `--limit` says otherwise.
- `check` exits with 2 if it's given no code at all, and so does `-h` or `--help` after a scheme, since
  a script could take 0 for a valid code. A command also exits with 2 if its output couldn't be written,
  but a pipe that's closed early ends it with 141.

### design and audit
- Giving look-alikes adds `look-alike` as the last kind. Asking for that kind without any is refused.
- A scheme's file keeps its `mistakes` and `look_alikes`, which `audit` uses unless it's given others.
  An unknown field is refused.
- A design that misses a kind is still saved, and exits with 1, as its audit does. The kinds that are
  listed first win, and one that's missed anyway doesn't crowd out those after it.
- If `single` wasn't listed and is missed, `design` shows that verdict last. The file keeps only the
  kinds that were listed, so `audit` shows it only if it's asked to.
- Left to itself, `design` tries moduli from the alphabet's size to just under twice that. It breaks
  ties in favor of kinds that weren't listed, and the same request always gives the same scheme.
- With a `--modulus` of at most the alphabet's size, every body can be completed. With twice that size
  or more, `design` uses large, scattered weights unless small ones complete about as many bodies:
  size / modulus of them, for each check. It doesn't refuse a scheme for having few codes.
- A weakness stands for every mistake that moves the values at its positions by its shift, or by the
  reverse.

### complete and draw
- `complete` names each body that it skips on standard error, goes on, and exits with 1. With no bodies
  it prints nothing, and exits with 0.
- With a modulus below the alphabet's size, several valid codes share a body, and `complete` gives the
  first in the alphabet's order. `draw` gives only that one, and it's still left if another with the
  same body was printed.
- A run has 1 to 10,000,000 codes, one on each line, in random order. There's no seed. Its file gets the
  same permissions as any new file, though it holds real prize codes.
- `draw` can take the very last code. If too few are left, it saves nothing, and says how many there are.
  It refuses a RUN that exists before it looks at that.
- `draw` gives up once it has tried 100,000 random bodies more than 200 for each one that could be
  completed. So it may give up if under 1% can be, but never on a scheme with 400,000 bodies or fewer.
- `draw` prints its numbers without commas. If `Drew …` can't be printed, the run has still been saved.
- `draw` knows only the runs that `--printed` names, so two that are drawn at once may share a code.

### Printed files
- Each line is read as `check` reads a code. A file that can't be read, or has a line that isn't a valid
  code of the scheme, is refused before anything is answered or saved.
- An empty file means that nothing was printed, so with that alone no code is valid.
- Each file needs its own `--printed`. So if an argument stands as a code, doesn't pass the scheme's
  checks and names a file, `check --printed` refuses to answer. It names the first such file, before it
  reads any printed one. A link to a file counts, and so does a pipe, but not a folder or a name that
  can't be looked up. What follows `--`, and lines of standard input, are never taken for files.

### repair
- Readings are listed in the alphabet's order. A printed code that alone fits is listed too, if too
  little of it is legible.
- A character in brackets is never legible, even with a single choice, as in `[O]`. So it counts as
  smudged, and `--misread` doesn't widen it.
- `--misread` tries check characters too. It takes two characters for look-alikes only if one group has
  both, so with `0O` and `OQ`, 0 doesn't stand for Q.
- `--misread` with a scheme that has no look-alikes is refused before any `--printed` file is read.

### Limits of size, time and memory
- A code has at most 1,000 characters, and a modulus or a weight is at most a billion in size, which
  keeps the search on the stack and sums within 64 bits.
- With an ordinary scheme, drawing, completing or checking a million codes takes a few seconds at most,
  and so does a repair against a million printed ones.
- Time and memory grow with the product of the moduli. Ordinary schemes take under a second, and
  designing 1,000 characters against every kind takes about 45 s. Examining `double` can take many
  minutes or more with thousands of characters in the alphabet, or where a modulus in the thousands
  has such small weights that hardly any code is valid.
- Without `--printed`, a repair works from both ends of the code, so smudges at the start cost about the same
  as at the end. With 16 characters of 0-9A-Z and two prime moduli of up to a million, any
  smudges take about 2 s at most. These limits remain:
  - With two moduli of a billion, nine `?` in 0-9A-Z take 10 s, and ten or more take minutes or longer.
  - Legible characters between smudges add to the work. With two moduli of 10,007, `???` at each end of
    1,000 characters takes 8 s and 3 GB.
  - With large moduli that aren't prime, the smudges' weights can make both checks test partly the same
    thing, and then it's slow to find that nothing fits. In an alphabet of 2,350, four such `?` take 3 s
    and 400 MB, and five take minutes. So do many in 0-9A-Z with moduli of a million.
  - `--misread` searches again for each legible character that has a look-alike, if there's a `?` or
    nothing fits. With two moduli of 37 and 1,000 such characters, that takes up to 10 s. With larger
    moduli and smudges at both ends of so long a code, it takes minutes or more.
- Drawn and printed codes are held in memory, at about 60 bytes each and 8 more for each character, and
  twice that for those that fit a repair. Ten million of 10 characters take 1.3 GB, and 7 s to draw.
  Where only 1% of bodies can be completed, a million take 10 to 30 s. With a hand-written scheme whose
  two check characters both count in both checks, a try also takes longer the larger the alphabet is.
