// A program that uses the package: a file browser that compares names directly, and a warehouse
// that indexes its part numbers by key.
import codec
import natural { Options }
import unicode

fn list_folder() {
  var names: List<Text> = ["page10.txt", "Été 10.jpg", "Page2.txt", "été 9.jpg", "page9.txt"]

  // The default only folds A to Z, and these names need more.
  natural.sort(edit names, Options { folding: :custom(unicode.fold_char) })
  Console.print(names.join(", "))
}

data Row { key: List<u8>, part_number: Text }

fn list_parts() {
  // Every key in one index has to be made with the same options.
  options = Options { zeros: :last }
  part_numbers = ["M10", "M008", "m8", "M8"]
  var index =
    part_numbers.map(part_number => Row { key: natural.key(part_number, options), part_number })

  // A database would do this part, knowing only how to compare bytes.
  index.sort_with((a, b) => a.key < b.key)
  for row in index {
    Console.print("{row.part_number.pad_end(5)} {codec.hex(row.key)}")
  }
}

fn main() {
  list_folder()
  list_parts()
}
