import random

fn NameMap.plain(self) -> Map<Text, Value> {
  var all = copy @other_names()
  for slot in @filled_slots() { expect all.put(slot.name(), slot.value) is none }
  all
}

// Sets and removes random names from `names`, in a NameMap and in a Map.
fn compare(names: [Text], steps: Int, seed: u64) {
  var rng = random.new(seed), map = NameMap<Int>.new(), plain = Map<Text, Int>()
  for step in 0..steps {
    name = names[rng.below(names.size)]
    expect map.get(name) == plain.get(name)
    if rng.below(3) == 0 {
      map.set(name, none)
      plain.swap_remove(name)
    } else {
      map.set(name, step)
      plain.set(name, step)
    }

    expect map.is_empty() == plain.is_empty()
  }

  expect map.plain() == plain
}

test "it agrees with a Map" (names: List<Text>, seed: u64) { compare(names + ["a"], 200, seed) }

test "it agrees with a Map when there are a few names, and when they outgrow the slots" {
  count = each(3, 5, 40, 1500)
  compare(List.filled_by(count, n => "{n}.log"), 2000 + 4 * count, each(1, 2))
}

test "names that differ only in their length or their last byte are told apart" {
  stems = List.filled_by(41, size => "\u{0}".repeat(size))
  compare(stems + stems.map(stem => "{stem}a") + stems.map(stem => "{stem}é"), 2000, 1)
}

test "names that were chosen to collide are all kept" {
  names = List.filled_by(20_000, n => "{n}").filter(name => {
    home(pack(name) else panic("it's short"), max_slots) >= max_slots - 1
  })

  expect names.size > 4 * window
  compare(names, 1000, 1)
}
