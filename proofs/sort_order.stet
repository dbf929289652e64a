// Why sorting by key puts items in order by name, and keeps identical names in their order.

part of natural

proof fn keys_sort_names<T: Exact>(items: [T], name: fn(T) -> Str, options: Options) {
  claim every a in items {
    every b in items {
      natural_order(name(a), name(b), options)
        == byte_order(key_bytes(name(a), options), key_bytes(name(b), options))
    }
  } by {
    key_bytes_sort(name(a), name(b), options)
  }
}

// How far an insertion sort has got. The first items have their keys, and are in order by those and
// then by `sources`, which says where each item came from. The others haven't moved.
spec fn is_sorted_so_far<T: Exact>(
  items: [T],
  keys: [List<u8>],
  sources: [Int],
  name: fn(T) -> Str,
  options: Options,
) -> Bool {
  done = keys.size
  done <= items.size
    and sources.size == items.size
    and (every i in 0..done {
      keys[i] == key_bytes(name(items[i]), options) and sources[i] < done
    })
    and (every i in done..items.size { sources[i] == i })
    and every j in 0..done {
      every i in 0..j {
        keys[i] < keys[j] or (keys[i] == keys[j] and sources[i] < sources[j])
      }
    }
}

proof fn sorted_keys_sort_items<T: Exact>(
  items: [T],
  original: [T],
  keys: [List<u8>],
  sources: [Int],
  name: fn(T) -> Str,
  options: Options,
) {
  require keys.size == items.size, is_sorted_so_far(items, keys, sources, name, options)
  require is_gathered(items, original, sources)
  claim is_in_order_by(items, name, options) and is_stable(items, original, name, options)

  keys_sort_names(items, name, options)
  keeps_ties_by_indexes(
    items,
    original,
    sources,
    (a, b) => natural_order(name(a), name(b), options) == :before,
  )
}
