// Counting the different items in a list, such as a pattern's columns or a threading's shafts.

// An item counts at the first place that it appears.
pub spec fn count_distinct<T: Exact + Equal>(items: [T]) -> Int {
  range_list(0, items.size).count(at => not items[..at].has(items[at]))
}

// One of each item, in the order that they first appear.
pub fn distinct<T: Equal + Copy + Owned>(items: [T]) -> List<T> {
  claim every item in items { result.has(item) }
  claim every item in result { items.has(item) }
  claim every later in 0..result.size {
    every earlier in 0..later { result[earlier] != result[later] }
  }

  claim result.size == count_distinct(items)

  var found = List<T>()
  for item in items {
    if not found.has(item) { found.push(item) }
  }

  found
}

// If equal labels always go with equal items, it takes at least as many labels as there are items.
pub proof fn needs_as_many_labels<T: Exact + Equal, L: Exact + Equal>(items: [T], labels: [L]) {
  require items.size == labels.size
  require every i in 0..items.size {
    every j in 0..items.size {
      if labels[i] == labels[j] { items[i] == items[j] }
    }
  }

  claim count_distinct(items) <= count_distinct(labels)
}

expect distinct([3, 1, 3, 2, 1]) == [3, 1, 2]
