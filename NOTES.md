# Notes

## Open questions
- **May some bodies go unused?** The best single check often needs a modulus above the alphabet's
  size, such as 11 for digits, and then no check character fits some bodies. Prize codes are drawn
  at random, so `design` accepts that before it spends a second character, and says how many are
  lost. If every serial number must get a code, give the alphabet's size as `--modulus`.

## Rules that must always hold
1. A kind of mistake is called caught only if no instance of it can pass.
2. Every weakness comes with two valid codes that show it.
3. A smudged code is repaired only when exactly one reading fits.
4. Every reading that's listed is valid and agrees with what's legible, and none is left out
   without saying so.
5. A completed code is valid, and begins with the body that I gave.
6. A scheme that's been saved is never overwritten, since printed codes depend on it.
