// Sets the items at some indexes to one value.
pub fn set_all<T: Plain>(edit items: List<T>, indexes: [Int], value: T) {
  claim items.size == old items.size
  claim every at, item in items {
    identical(item, if indexes.has(at) { value } else { (old items)[at] })
  }

  for index in indexes { items[index] = value }
}
