// Sorts, which go by key. A sort may compare one text with all the others. Comparing directly would
// read a long number, or a long run of ignored separators, each time, which is quadratic. But two
// keys are only read as far as they agree.

part of natural

// Sorts texts in place, holding a key for each while it runs.
pub fn sort(edit texts: [Text], options: Options = Options {}) {
  claim is_permutation(texts, old texts)
  claim is_in_order(texts, options)
  claim terminates

  sort_by(edit texts, text => text, options)
}

// Sorts other items in place by name, as in `natural.sort_by(edit files, file => file.name)`. Items
// with identical names keep their order. It holds a key for each while it runs.
pub fn sort_by<T: Any>(edit items: [T], name: pure fn(T) -> Str, options: Options = Options {}) {
  claim is_permutation(items, old items)
  claim is_in_order_by(items, name, options)
  claim is_stable(items, old items, name, options)
  claim terminates

  proof keys_sort_names(items, name, options)

  if items.size > max_short_list {
    items.sort_by(item => key(name(item), options))
  } else if items.size > 1 {
    sort_short_list(edit items, name, options)
  }
}

// Up to this size, std's `sort_by` makes two keys for each comparison, and may compare every pair.
const max_short_list = 20

// An insertion sort, which makes each key once. It takes `name`, and not a closure that makes keys,
// since an importer's proofs can't suppose that such a closure returns.
fn sort_short_list<T: Any>(edit items: [T], name: pure fn(T) -> Str, options: Options) {
  claim is_permutation(items, old items)
  claim is_in_order_by(items, name, options)
  claim is_stable(items, old items, name, options)

  var keys = List<List<u8>>(), at = 0
  keys.reserve(items.size)
  spec var sources = range_list(0, items.size)  // Where each item came from.
  for done in 0..items.size {
    invariant keys.size == done and (done == 0 or 0 <= at < done)
    invariant is_gathered(items, old items, sources)
    invariant is_sorted_so_far(items, keys, sources, name, options)

    next = key(name(items[done]), options)
    at = place_for(next, keys, at)
    keys.insert(at, next)
    items[at..=done].rotate_right(1)
    spec sources = sources[..at] + [done] + sources[at..done] + sources[done + 1..]
  }

  proof sorted_keys_sort_items(items, old items, keys, sources, name, options)
}

// Returns where `next` goes among sorted keys, which is after any that equal it. Long keys can be
// as slow to compare as to make, so this starts with the one at `latest`, where the last key went.
// In a list that's already in order, or in reverse, that's the only comparison.
fn place_for(next: [u8], keys: [List<u8>], latest: Size) -> Size {
  proved require keys.is_empty() or latest < keys.size
  proved require keys.sorted((a, b) => a < b)
  claim result <= keys.size
  claim every i in 0..keys.size { (i < result) == (keys[i] <= next) }

  if keys.is_empty() { return 0 }
  (start, end) = if next < keys[latest] { (0, latest) } else { (latest + 1, keys.size) }
  start + keys[start..end].partition_point(other => other <= next)
}
