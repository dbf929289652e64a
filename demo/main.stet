// A program that uses the package: a file browser that sorts names and jumps to one, and a
// warehouse that indexes its part numbers by key and searches the index.
import codec
import natural { Options }
import unicode

fn list_folder() {
  var names: List<Text> = ["page10.txt", "Été 10.jpg", "Page2.txt", "été 9.jpg", "page9.txt"]

  // The default only folds A to Z, and these names need more.
  options = Options { folding: :custom(unicode.fold_char) }
  natural.sort(edit names, options)
  Console.print(names.join(", "))

  // To jump to a name, use `start`. If nothing matches, that's where the name would go.
  found = natural.find(names, :starts_with("ÉTÉ"), options)
  Console.print("ÉTÉ is at {found.start}: {names[found.start..found.end].join(", ")}")
}

data File { name: Text, size: Int }

fn list_sizes() {
  var files: List<File> = [File { name: "scan10", size: 640 }, File { name: "scan9", size: 512 }]
  natural.sort_by(edit files, file => file.name)
  Console.print(files.map(file => "{file.name} has {file.size} bytes").join(", "))
}

data Row { key: List<u8>, part_number: Text }

fn list_parts() {
  // Every key in one index has to be made with the same options.
  options = Options { zeros: :last }
  part_numbers = ["M10", "M008", "m8", "M8"]
  var index =
    part_numbers.map(part_number => Row { key: natural.key(part_number, options), part_number })

  // A database would do this part, knowing only how to compare bytes.
  index.sort_with((a, b) => a.key < b.key)
  for row in index {
    Console.print("{row.part_number.pad_end(5)} {codec.hex(row.key)}")
  }

  // It would do this filter too, and the same query serves every search.
  bounds = natural.bounds(:any_spelling("m08"), options)
  rows = index.filter(row => bounds.low <= row.key < bounds.high)
  Console.print("m08 is {rows.map(row => row.part_number).join(", ")}")
}

fn main() {
  list_folder()
  list_sizes()
  list_parts()
}
