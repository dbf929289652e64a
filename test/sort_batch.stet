// Makes lists and times their sorts, for the scripts that check a sort's speed.
import natural { Options }
import random
import ./timing { timed }

// Texts are sorted by `sort`, and files by `sort_by`.
pub type Way = texts | files

data File { name: Text }

// Lists that each hold the same texts, and what a sort should make of them.
pub data Batch { lists: List<List<Text>>, sorted: List<Text>, options: Options }

pub type Order = rising | falling | nearly_falling | shuffled

// Makes `count` lists, each arranged in that order.
pub fn Batch.new(
  sorted: [Text],
  order: Order,
  count: Size,
  options: Options = Options {},
) -> Batch {
  var lists = List.filled(count, sorted.list()), rng = random.new(1)
  for edit list in lists {
    match order {
      :rising => {}
      :falling => list.reverse()
      :nearly_falling => list[1..].reverse()
      :shuffled => rng.shuffle(edit list)
    }
  }

  Batch { lists, sorted: sorted.list(), options }
}

// Puts one more text in each list.
pub fn Batch.insert(edit self, at: Size, text: Text) {
  for edit list in @lists { list.insert(at, text) }
  place = @sorted.partition_point(other => natural.is_before(other, text, @options))
  @sorted.insert(place, text)
}

fn Batch.time_texts(self) -> Duration {
  var lists = copy @lists
  time = timed(() => {
    for edit list in lists { natural.sort(edit list, @options) }
  })

  if lists.any(list => list != @sorted) { panic("a list isn't sorted") }
  time
}

fn Batch.time_files(self) -> Duration {
  var folders = @lists.map(list => list.map(name => File { name }))
  time = timed(() => {
    for edit files in folders { natural.sort_by(edit files, file => file.name, @options) }
  })

  if folders.any(files => files.map(file => file.name) != @sorted) { panic("a list isn't sorted") }
  time
}

pub fn Batch.time(self, way: Way) -> Duration {
  match way {
    :texts => @time_texts()
    :files => @time_files()
  }
}

pub fn Batch.seconds_per_text(self, way: Way) -> F64 {
  @time(way).float_seconds() / F64(@lists.size * @sorted.size)
}
