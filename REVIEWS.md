# Reviews

## 2027-01-06, at 563d095
**No bug found.** I tried these from a separate project that imports the package:
- The ticket's eight cases, and the README's three examples.
- 12 lists of 300 texts against a model of my own, under 30 sets of options, with 480 searches for
  each. All seven calls agreed with it. The texts had many ties, NULs, characters and digit counts at
  the edges of the key encoding, and runs of separators. The folds included ones that return digits,
  separators, or one character for everything. `find` stayed within the unsorted lists too.
- Sorts of a million equal, tied or uneven texts, which each took under a second, and
  bench/main.stet, whose slowest call on 100 MB took 3.3 s.

### For the owner to decide
These could hurt a user, likeliest first. The first four are documented.

1. **An ignored separator between digits still counts.** Any spelling of "AB1234" doesn't find
   "AB-12-34", nor does the range from "AB1000" to "AB1999", and "AB-12-34" sorts before "AB-100".
   The ticket's "as if its separators weren't there" says otherwise, but SPEC.md reads each run of
   digits as a number. This is the open question in NOTES.md. Settle it before indexes are stored.
2. **A name that's typed as far as the middle of a number is missed.** Starts with "IMG_0", "IMG_00"
   or "IMG_001" doesn't find "IMG_0012", which a file browser's user would notice while typing.
3. **Changing the options loses matches without warning.** With separators ignored, the bounds for
   any spelling of "AB-20" hold the default key of "AB20", but not that of "AB-20" itself. Likewise
   `find` misses "AB_5" in the ticket's stock list, if that's still sorted with the defaults.
4. **Texts that look the same may not match.** Even with `unicode.fold_char`, any spelling of "été"
   misses the same word written with combining accents, as some file systems store it.
5. **Ignored separators can stall `sort_with` and `is_before`.** The README only warns of long
   numbers. A list of a million underscores and "z" as one text, and then "0" to "99999", took 130 s
   that way. It took 13 ms with separators counted, and `sort` took 46 ms with them ignored.
6. **`sort` is ten times slower on 20 long texts than on 21.** With texts of a falling number and
   then 10 MB of "a1", 20 took 57 s and 21 took 5 s. At 100 KB each, it's 654 ms against 52 ms.
   The README's `sort_by` recipe does the same. The time still grows in step with the bytes, so rule
   6 in NOTES.md holds, but the README's "holds a key for each" suggests no such step.

The README's other warning is right too: with `zeros: :ignored`, appending "x" to the keys of "0" and
"00" reverses their order.

## 2027-01-06, at 628ae2a
**No bug found.** I looked where the review above didn't, again from a separate project:
- Keys stored in SQLite and read back, for 7,733 texts: real file names, other spellings of them,
  UUIDs, dates and several scripts. Under 24 sets of options, six with a Turkish fold that carries a
  table, its `ORDER BY` and 4,608 searches agreed with the direct calls and a model of my own.
- Development, JavaScript and Wasm builds of a caller. Their keys, sorts and searches were the
  release's, and numbers above 2^53 stayed exact.
- A caller's own proofs. From the package's claims, it proved that `sort` and then `find` gives only
  matches, and that all seven calls end without a panic, though `stet add` warns of four loops.
- Sixteen tasks that share one list and its options, and a fold that panics in an isolated sort.
- Ten awkward lists in four orders each, such as 10,000 texts that each start the next, paths nested
  3,000 deep, and 524,288 spellings of one word. The slowest sort took a second. Sorting part of a
  list worked, and a million calls of `find` on a million texts took 2 s.
- `compare` and `key` on a number of 2^32 + 1 digits, and on one with as many leading zeros.

### For the owner to decide
These follow from the documented rules, but could hurt a user, likeliest first. The six above stand.

1. **Searches take different decimals for one part.** Any spelling of "C-0.1uF" matches "C-0.01uF"
   and "C-0.001uF", but not "C-0.10uF". No option changes that. The range from "M8x1.0" to "M8x1.5"
   misses "M8x1.25". SPEC.md makes a point ordinary text, but the README only shows what that does
   to the order, and not that a lookup can return the wrong part.
2. **Ignoring separators drops a minus sign too.** Any spelling of "PSU 12V" then matches
   "PSU -12V". The ticket asks for that, and the README doesn't point it out.
3. **A pasted part number can look right and be missed.** With separators ignored, any spelling of
   "AB-20" misses it written with a no-break space (U+00A0) or hyphen (U+2011). A custom fold can't
   make those ignored, so a caller has to replace them first.
4. **Full-width digits aren't numbers,** as SPEC.md says, so "第１０話" sorts before "第２話".
5. **`unicode.fold_char` doesn't cover every change of case.** Any spelling of "Straße 1" misses
   "STRASSE 1", since a fold gives one character for one.
6. **`Options` can't be saved as JSON beside an index,** since it may hold a function. A caller needs
   its own record to guard against a change of options, which is gap 3 in the review above.
