// A directory's names, and the numbers in those that a feed could have archived.
//
// Many feeds may share one large archive, so they can't each read all of it to find their highest
// number. The first one gathers its numbers, and from then on each change to a name keeps them
// right. Other directories pay nothing for that.

import sorted { SortedSet }
import ./name_map { NameMap }

const least_digits = 6
const most_digits = 12

internal type Directory<Value: Plain> {
  pub readonly names: NameMap<Value> = NameMap.new(),
  numbers: Box<Numbers>? = none,
}

// The suffixes that follow each feed's name in a directory.
internal type Numbers { suffixes: Map<Text, SortedSet<Suffix>> = Map() }

// A number, and how many digits it's written with.
type Suffix = (Size, Size)

internal fn archived_name(feed: Str, number: Size) -> Text {
  "{feed}.{number.zero_pad(least_digits)}"
}

// Returns the feed that a name belongs to and its suffix, if it has one.
fn split(name: Str) -> (Str, Suffix)? {
  (feed, rest) = name.cut_last('.')
  digits = try rest
  if not (least_digits <= digits.size <= most_digits) { return none }
  (feed, (try Size.of(try digits.parse_digits(10)), digits.size))
}

internal fn Directory.new() -> Directory<Value> { Directory {} }

// Makes a name stand for a value, or removes it.
internal fn Directory.set(edit self, name: Str, value: Value?) {
  claim identical(@names.value_of(name), value)
  claim every other: Text {
    other == name or identical(@names.value_of(other), (old @names).value_of(other))
  }

  @names.set(name, value)
  if edit @numbers is some(numbers) {
    if value is none { numbers.remove(name) } else { numbers.add(name) }
  }
}

// Returns 0 if a feed has no number here, and none if the directory doesn't keep its numbers yet.
internal fn Directory.highest_number(self, feed: Str) -> Size? { (try @numbers).highest(feed) }

// `numbers` has to have been given just the names that the directory has now.
internal fn Directory.keep_numbers(edit self, take numbers: Numbers) {
  claim identical(@names, old @names)

  @numbers = Box.of(numbers)
}

internal fn Numbers.new() -> Numbers { Numbers {} }

internal fn Numbers.highest(self, feed: Str) -> Size {
  if @suffixes.get(feed)?.last() is some((number, _)) { number } else { 0 }
}

internal fn Numbers.add(edit self, name: Str) {
  (feed, suffix) = split(name) else return
  _ = @suffixes.get_or_insert_by(feed, () => SortedSet.new()).add(suffix)
}

fn Numbers.remove(edit self, name: Str) {
  (feed, suffix) = split(name) else return
  edit suffixes = @suffixes.get(feed) else return
  _ = suffixes.remove(suffix)
  if suffixes.is_empty() { @suffixes.swap_remove(feed) }
}
