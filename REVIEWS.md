# Reviews

## 2027-01-07, at 98d6f73

**No bug was found.** The gaps below are named in README.md or NOTES.md, or follow from the ticket, but
each could hurt a user.

### What was tried
- 1,500 small random schemes, designed and hand-written, in five alphabets. `complete`, `check`, `draw`
  down to the last code, and `repair` with and without `--misread` and `--printed` all agreed with a
  separate program that tries every code. So did `audit`, run on those with under 400 valid codes.
- 1,323 designs without `double` or `--modulus`, against a bounded backtracking search. It found no
  scheme with one check and a smaller modulus, nor one where `design` had taken two checks or missed a kind.
- Odd arguments (`-h`, `--`, `-`, empty, control characters, not UTF-8), byte order marks, CRLF, and
  repeated or fractional JSON fields.
- Printed files that are cut short, given twice, linked or piped. Four draws to one file at once, a
  dangling link, a limit on file size, a full output, and closed input and output.
- Ten million codes (drawn in 8 s), `--misread` against eleven million (14 s), 1,000 characters,
  an alphabet of 20,902, and moduli up to a billion.

### For the owner to decide
caps.json is README.md's scheme.

1. **Should `--misread` warn when the code also has a `?`?** With one check, the `?` takes up the
   error, so something nearly always fits as typed, and no look-alike is tried. For a cap that says
   SUMMER027S, `repair caps.json 'SUM?ERO27S' --misread` prints SUM3ERO27S and exits with 0. That's what
   the ticket asks for, but the help desk gets a wrong code just when it suspected a misreading.
   `--printed` gives the right one.
2. **Is it all right that `--misread --printed` can give someone else's prize code?** The warning speaks
   only of the case without `--printed`. Design with `--alphabet 0-9A-Z --length 6 --look-alikes
   0OQ,1I,8B`, and print QCO2IG and OOC2IG. The first, typed with a swap as QOC2IG, is repaired to the
   second. With a million printed, that happened to 150 of 194,491 swaps. With 10 characters, it
   happened to none.
3. **Should `design` try to catch `double` with one check?** `design s --alphabet 0-9 --length 8
   --modulus 503 --mistakes double` takes two checks, and exits with 0. Only 387 bodies can be
   completed, and `draw --count 100` gives up. With `--checks 1`, it misses `double`, and has the same
   weights as for `--mistakes single`. Yet one check with the weights 23 21 19 17 13 11 10 1 catches
   every kind, and leaves 298,994 codes to draw.
4. **Should `design` say no to a scheme with hardly any codes?** `--alphabet 0-9 --length 6 --modulus 1009
   --mistakes all` calls every kind caught, and exits with 0. It has two codes, and the only hint is
   "Under 1% of random bodies can be completed."
5. **Should `draw` guard against a missing record?** Two runs of a million from the scheme in 2, drawn
   without `--printed`, shared 17,104 codes. A printed file that's empty, or cut short at the end of a
   line, is taken as whole, so its lost codes are "never printed" and can be drawn again.
6. **Should a run be readable only by its owner?** With the usual umask, every user of the machine can
   read the prize codes.
7. **Do these slow cases matter?** All need an unusual scheme.
   - With `--alphabet 0-9A-Z --length 16 --checks 2 --modulus 10007 --mistakes all --look-alikes
     0OQ,1I,8B`, repairing `????0O1I8B0O1I8B` takes 8 s, and with `--misread` 2 minutes and 1.6 GB.
   - With 1,000 characters, two checks modulo 37, the same look-alikes and two leading `?` that nothing
     fits, `--misread` takes 104 s.
   - `audit --mistakes double` takes 4 minutes and 4.3 GB for 12 characters of 0-9A-Z whose weights are
     the powers of 31 modulo 100,000,007. With `--limit 1`, it takes 4 s.

## 2027-01-07, a second review, at 1fb5019

**No bug was found.** This one looked where the first didn't. That review's seven gaps still stand.

### What was tried
- 7,491 designs in eight alphabets, most with `--modulus` or `double`. None crashed or took over 5 s. For
  871 of them, the share of bodies that can be completed was within 1.4 points of the exact one.
- 12,000 requests, each against the same with kinds dropped or reordered. A missed kind never crowded
  out a later one. 2,500 designs with `--modulus`, against a bounded backtracking search, which found no
  scheme with one check where `design` had taken two or missed a kind.
- The `such as`, `shift` and `common divisor` columns of 32,501 rows, with negative and huge weights,
  unequal moduli, kana and emoji. All agreed with a separate program.
- Chi-squared tests of the order in 10,000 small draws, and of neighboring characters in codes of 27 to
  130 characters. They showed no bias.
- Signals while reading and while saving, pipes that stall for 35 s or don't block, empty and misplaced
  options, odd numbers and file names, and a run of 2.4 GB, drawn and read back.

### For the owner to decide
caps.json is README.md's scheme.

8. **Should `design` warn when its scheme misses `single`, though that wasn't listed?** With `--alphabet
   0-9A-Z --length 10 --mistakes swap`, it shows only `caught`, and exits with 0. Yet SUMMER027T and
   AUMMER027T are both valid, so one smudge can't be repaired either. With `--alphabet 0-9 --length 4
   --mistakes any-swap,double`, "any two wrong characters" are caught, but 0000 typed as 5000 passes.
9. **Should `repair --printed` refuse a code that's mostly `?`?** README.md warns of this, and it takes
   very little. With a million of caps.json printed, any four characters and `??????` are "repaired" a
   third of the time, to a winning code, with exit code 0. Three of five made-up words gave one.
10. **Should a look-alike be allowed from outside the alphabet?** A designer may leave O out just because
    it looks like 0, as in `--alphabet 0-9A-HJ-NP-Z`. Then `--look-alikes 0O` is refused, and so is
    `repair --misread` of the ticket's own mistake, an O typed for a 0. NOTES.md says so.
11. **Should `check` notice a file's name among its codes?** `check caps.json --printed a.txt b.txt CODE`,
    as `--printed *.txt` gives, takes b.txt for a code. A winner from b.txt is "never printed", with exit
    code 1, and codes on standard input aren't read. The only hint is `b.txt: invalid, …`.
12. **Should `complete` warn of a repeated body?** `complete caps.json SUMMER027 summer-027` prints
    SUMMER027S twice, and exits with 0. If that goes straight to the printer, two caps share a code.
13. **Does the greedy search matter for short codes?** `--alphabet 0-9 --length 4 --modulus 10 --mistakes
    double` misses `double`, but `--mistakes any-swap,double`, which asks for more, catches both.
14. **Does an alphabet of thousands matter?** Design with `--alphabet 가-딭 --length 12 --checks 2`, which
    has 2,350 characters. `repair` of `??가가가가가가가가갈갋` takes over 3 minutes, but the same code with
    its last two smudged takes 0.1 s. The moduli's product is 5.5 million, and NOTES.md warns of minutes
    only near a billion. It isn't counted as a bug, since no cap is likely to use such an alphabet.
15. **Should an interrupted `draw` clean up?** Ctrl-C while it saves leaves no run, as promised, but it
    does leave part of one in a hidden `.RUN.….saving~`, until that name is drawn again.
