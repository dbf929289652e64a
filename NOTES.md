# Notes

## Open questions
- **Do leading zeros count where they stand, or only as a tie-break?** The spec says that numbers
  sort by value, so they only break ties: "v1a" is before "v01b" under every option.
- **Does a user's fold make digits?** The spec says "each run of ASCII digits", so only the digits of
  the original text are numbers. A fold is never given a digit, and a character that it turns into
  one is still ordinary text.
- **Does a user's fold replace ASCII folding, or add to it?** The spec says that it's for "folding
  beyond ASCII". It replaces it, so a fold that only maps "É" to "é" leaves "Z" before "a". Adding to
  it would rule out a Turkish fold of "I" to "ı", and change stored keys.

## Rules that must always hold
1. Numbers sort by their value, however long they are: "page9" is before "page10".
2. Under fixed options, any two texts have one order, and it's transitive, so a sort or an index
   can rely on it.
3. Only identical texts compare as the same, and only identical texts share a key.
4. Two keys made with the same options compare just as their texts do.
5. No text makes a comparison or a key take more than linear time, or crash.
6. No list makes `sort` take more than n log n time in its bytes, however uneven its texts are.

## Other rules
- A digit that a custom fold returns sorts after every number, and before ":".
- The bytes of a key are a stored format. Changing them, or the order, means that users have to
  rebuild their indexes.
