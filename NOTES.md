# Notes

## Rules that must always hold
1. Numbers sort by their value, however long they are: "page9" is before "page10".
2. Under fixed options, any two texts have one order, and it's transitive, so a sort or an index
   can rely on it. Only identical texts compare as the same.
3. Two keys made with the same options compare just as their texts do, so only identical texts
   share a key.
4. Stored keys stay valid. No later version changes the order or any key's bytes, so an index that's
   already stored can be searched as it is.
5. With separators ignored, a space, "-" or "_" does just two things, in a text or in a search's own
   texts. It ends a number, so "page9-1" is before "page10", and it breaks the last tie. No other
   character is ignored.
6. A custom fold is never given an ASCII digit.
7. `sort_by` keeps items with identical names in their order.
8. A text's key is within a search's bounds exactly when the text matches that search. The low is
   never above the high, and they're equal where nothing can match.
9. In a sorted list, the stretch that's found holds every match and nothing else. In any list, it's
   a stretch of that list, found by looking at a logarithmic number of the texts.
10. No text makes a comparison, a key, a match or a search's bounds take more than linear time, or
    crash.
11. No list makes `sort` or `sort_by` take more than n log n time in its bytes, however uneven its
    texts are. A short list costs about as much for each text as a longer list of like texts: one of
    20 or fewer costs at most twice as much as one of 21.

## Other rules
- A digit that a custom fold returns sorts after every number, and before ":".
