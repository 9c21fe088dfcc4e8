// Sets the items at some indexes to one value.
pub fn set_all<T: Plain>(edit items: List<T>, indexes: [Int], value: T) {
  claim items.size == old items.size
  claim every at, item in items {
    identical(item, if indexes.has(at) { value } else { (old items)[at] })
  }

  for done, index in indexes {
    invariant items.size == old items.size
    invariant every at, item in items {
      identical(item, if indexes[..done].has(at) { value } else { (old items)[at] })
    }

    items[index] = value
  }
}
