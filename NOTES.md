# Notes

## Rules that must always hold
1. Numbers sort by their value, however long they are: "page9" is before "page10". Each run of
   digits is a number of its own under every option, so "page9-1" is before "page10" too.
2. Under fixed options, any two texts have one order, and it's transitive, so a sort or an index
   can rely on it.
3. Only identical texts compare as the same, and only identical texts share a key. That includes
   texts that differ only in ignored separators.
4. Two keys made with the same options compare just as their texts do.
5. No text makes a comparison, a key, a match or a search's bounds take more than linear time, or
   crash.
6. No list makes `sort` or `sort_by` take more than n log n time in its bytes, however uneven its
   texts are.
7. A text's key is within a search's bounds exactly when the text matches that search. The low is
   never above the high, and they're equal where nothing can match.
8. In a sorted list, the stretch that's found holds every match and nothing else. In any list, it's
   a stretch of that list, found by looking at a logarithmic number of the texts.
9. The order and every key's bytes stay as they are, so an index that's already stored can be
   searched as it is.
10. A custom fold is never given an ASCII digit.
11. With separators ignored, a space, "-" or "_" does nothing but end a number and break the last
    tie, in a text or in a search's own texts. No other character is ignored.
12. A short list costs about as much to sort, for each text, as a longer list of like texts. One of
    20 or fewer costs at most twice as much as one of 21.
13. `sort_by` keeps items with identical names in their order.

## Other rules
- Leading zeros only break ties, so "v1a" is before "v01b" under every option, and they never count
  in a search.
- A digit that a custom fold returns is ordinary text. It sorts after every number, and before ":",
  and a search never takes it for a number.
- A custom fold replaces ASCII folding, which leaves room for a Turkish fold of "I" to "ı".
