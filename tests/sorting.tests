import natural { Options }
import ./helpers { Fragment, all_options, spell }

test "is_before sorts a list" {
  var names: List<Text> = ["b10", "a", "b9"]
  names.sort_with((a, b) => natural.is_before(a, b))
  expect names == ["a", "b9", "b10"]
}

test "sort follows its options, and keeps duplicates" {
  var names: List<Text> = ["b10", "b09", "a", "b9", "a"]
  natural.sort(edit names)
  expect names == ["a", "a", "b09", "b9", "b10"]
  natural.sort(edit names, Options { zeros: :last })
  expect names == ["a", "a", "b9", "b09", "b10"]
}

data File { name: Text, size: Int }

test "files sort by name, and those with identical names keep their order" {
  var files: List<File> = [
    File { name: "p10", size: 1 },
    File { name: "p9", size: 2 },
    File { name: "p10", size: 3 },
    File { name: "P9", size: 4 },
  ]

  natural.sort_by(edit files, file => file.name)
  expect files.map(file => file.size) == [4, 2, 1, 3]
}

// Expects both sorts to give what std's stable sort does by direct comparison.
fn expect_as_direct_sort(names: [Text], options: Options) {
  var files = List.filled_by(names.size, i => File { name: names[i], size: i })
  var expected = copy files, texts = names.list()
  expected.sort_with((a, b) => natural.is_before(a.name, b.name, options))

  natural.sort_by(edit files, file => file.name, options)
  expect files == expected
  natural.sort(edit texts, options)
  expect texts == expected.map(file => file.name)
}

// With so few fragments, many names tie or are identical.
test "short and long lists sort as they do by direct comparison" (
  parts: [(Fragment, Fragment); 24],
) {
  names = parts.map(((a, b)) => spell([a, b]))
  for options in all_options() {
    for size in 0..=names.size { expect_as_direct_sort(names[..size], options) }
  }
}

test "every list of five names from four sorts as it does by direct comparison" {
  names: List<Text> = ["p10", "p9", "P9", "p09"]
  expect_as_direct_sort(List.filled_by(5, _ => names[each(0..4)]), Options {})
}

test "sorting part of a list leaves the rest alone" {
  var texts: List<Text> = ["z", "p10", "p9", "a"]
  natural.sort(edit texts[1..3])
  expect texts == ["z", "p9", "p10", "a"]
}

unique type Ticket { seat: Text }

test "items that can't be copied can be sorted" {
  var tickets: List<Ticket> = [Ticket { seat: "B10" }, Ticket { seat: "B9" }]
  natural.sort_by(edit tickets, ticket => ticket.seat)
  expect tickets.map(ticket => ticket.seat) == ["B9", "B10"]
}
