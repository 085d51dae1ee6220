# Notes

## Open questions
None.

## Rules that must always hold
1. A kind of mistake is called caught only if no instance of it can pass.
2. Every weakness comes with two valid codes that show it.
3. A smudged code is repaired only when exactly one reading fits. With `--printed`, only printed codes
   are readings, and it's repaired exactly when one of them alone fits and at most half of its
   characters are `?` or brackets. That holds with `--misread` too.
4. Every reading that's listed is valid and agrees with what's legible, and none is left out
   without saying so. With `--misread`, one character may not be as legible as it seemed (rule 11).
5. A completed code is valid, and begins with the body that I gave.
6. A scheme that's been saved is never overwritten, since printed codes depend on it.
7. If `design` says "Every body can be completed.", then `complete` gives every body a code.
8. A run that's saved has exactly the number of codes that I asked for, all valid, none twice, and
   none that I said was printed.
9. A saved run is never overwritten.
10. With `--printed`, a code is called valid, or given as a reading, only if it was printed.
11. A code that `--misread` gives me is valid, and agrees with what I typed, except that one character
    at most has been changed to a look-alike. With `--printed`, or with no `?`, none is changed if anything
    fits what I typed. Otherwise it's never repaired if a second valid code fits, as typed or with one
    look-alike.
12. Without `--misread`, no command forgives a look-alike, and `check` never does.
13. `design` never exits with 0 for a scheme that lets one wrong character through.

## Other rules that a user would notice
- An alphabet has at least two visible characters, none twice, and no space, `-`, `,`, `?`, `[` or `]`.
  Nor can it have U+FFFD, which is what input that isn't UTF-8 is read as.
- Spaces and hyphens in a code are ignored, and so are blank lines of input. Case is ignored unless
  the alphabet has both capitals and small letters. A letter that's the other case of two of its
  characters, as Σ is of σ and ς, is refused and not guessed.
- Inside `[…]` and in a group of look-alikes, a hyphen is refused, since it might be meant as a range.
- Look-alikes have to be in the alphabet. Any other character is always refused when it's typed.
- `--mistakes`, `--look-alikes` and `--printed` can be given more than once, and they add up. Any
  other option that takes a value is refused if it's repeated. A second `--misread` changes nothing.
- Giving look-alikes adds `look-alike` as the last kind. Asking for that kind without any is refused.
- A scheme's file keeps its `mistakes` and `look_alikes`, which `audit` uses unless it's given others.
  An unknown field is refused.
- Left to itself, `design` tries moduli from the alphabet's size to just under twice that. It breaks
  ties in favor of kinds that weren't listed, and the same request always gives the same scheme.
- With a `--modulus` of twice the alphabet's size or more, `design` uses large, scattered weights
  unless small ones complete about as many bodies: size / modulus of them, for each check.
- A design that misses a kind is still saved, and exits with 1.
- Some bodies may have no code, and `design` doesn't refuse a scheme for having few codes.
- Without `--printed`, a valid code is any that passes the checks. With a modulus below the alphabet's
  size, several share a body, and `complete` gives the first in the alphabet's order. `draw` gives only
  that one, and it's still left if another with the same body was printed.
- `repair` of a valid code with no smudges prints that code, unless `--printed` is given and doesn't
  have it. Without `--misread`, it never changes a legible character.
- `--misread` takes two characters for look-alikes only if one group has both, so with `0O` and `OQ`,
  0 doesn't stand for Q. Brackets aren't widened even if they hold a single choice, as `[O]` does.
- `--misread` with a scheme that has no look-alikes is refused before any `--printed` file is read.
- `draw` gives up once it has tried 100,000 random bodies more than 200 for each one that could be
  completed. So it never gives up on a scheme with 400,000 bodies or fewer.
- `draw` refuses a RUN that exists before it looks at how many codes are left. It prints its numbers
  without commas. If `Drew …` can't be printed, it exits with 2, but the run has been saved.
- `draw` knows only the runs that `--printed` names, so two that are drawn at once may share a code.
- A run gets the same permissions as any new file, though it holds real prize codes.
- An empty `--printed` file means that nothing was printed, so with that alone no code is valid.
- Of the files that stand as codes, `check --printed` names only the first, before it reads any printed
  file. A link to a file counts as one, and so does a pipe. A folder doesn't, nor a name that can't be
  looked up.
- `check` exits with 2 if it's given no code at all, and so does `-h` or `--help` after a scheme, since
  a script could take 0 for a valid code. `complete` with no bodies prints nothing, and exits with 0.
- Lists of weaknesses and of readings stop at 20 unless `--limit` says otherwise.
- A code has at most 1,000 characters, and a modulus or a weight is at most a billion in size, which
  keeps the search on the stack and sums within 64 bits.
- Time and memory grow with the product of the moduli. Ordinary schemes take under a second, and
  designing 1,000 characters against every kind takes about 45 s. Examining `double` can take many
  minutes or more with thousands of characters in the alphabet, or where a modulus in the thousands
  has such small weights that hardly any code is valid.
- Without `--printed`, a repair works from both ends of the code, so smudges at the start cost about the same
  as at the end. With 16 characters of 0-9A-Z and two prime moduli of up to a million, any
  smudges take about 2 s at most. These limits remain:
  - With two moduli of a billion, nine `?` in 0-9A-Z take 10 s, and ten or more take minutes or longer.
  - Legible characters between smudges add to the work. With two moduli of 10,007, `???` at each end of
    1,000 characters takes 8 s and 3 GB.
  - With large moduli that aren't prime, the smudges' weights can make both checks test partly the same
    thing, and then it's slow to find that nothing fits. In an alphabet of 2,350, four such `?` take 3 s
    and 400 MB, and five take minutes. So do many in 0-9A-Z with moduli of a million.
  - `--misread` searches again for each legible character that has a look-alike, if there's a `?` or
    nothing fits. With two moduli of 37 and 1,000 such characters, that takes up to 10 s. With larger
    moduli and smudges at both ends of so long a code, it takes minutes or more.
- Drawn and printed codes are held in memory, at about 60 bytes each and 8 more for each character, and
  twice that for those that fit a repair. Ten million of 10 characters take 1.3 GB, and 7 s to draw.
  Where only 1% of bodies can be completed, a million take 10 to 30 s. With a hand-written scheme whose
  two check characters both count in both checks, a try also takes longer the larger the alphabet is.
