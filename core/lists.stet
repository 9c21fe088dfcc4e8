// Sets the items at some indexes to one value.
pub fn set_all<T: Plain>(edit items: List<T>, indexes: [Int], value: T) {
  proved require every index in indexes { 0 <= index < items.size }
  claim items.size == old items.size
  claim every at, item in items {
    identical(item, if indexes.has(at) { value } else { (old items)[at] })
  }

  for index in indexes { items[index] = value }
}

// Returns the indexes of the marks that are true.
pub fn indexes_where(marks: [Bool]) -> List<Int> {
  claim is_rising(result) and every index in result { 0 <= index < marks.size }
  claim every at, mark in marks { result.has(at) == mark }

  var indexes = List<Int>()
  for at, mark in marks {
    if mark { indexes.push(at) }
  }

  indexes
}

// Returns some rising numbers with one more in its place, unless they have it already.
pub fn with_member(numbers: [Int], member: Int) -> List<Int> {
  proved require is_rising(numbers)
  claim is_rising(result)
  claim every number: Int {
    result.has(number) == (number == member or numbers.has(number))
  }

  numbers.filter(number => number < member) + [member] + numbers.filter(number => number > member)
}

// Finds one of some rising numbers, by halves.
pub fn find_rising(numbers: [Int], number: Int) -> Int? {
  proved require is_rising(numbers)
  claim if result is some(at) { numbers.get(at) == number } else { not numbers.has(number) }

  at = numbers.partition_point(each => each < number)
  if numbers.get(at) == number { at } else { none }
}

pub fn has_rising(numbers: [Int], number: Int) -> Bool {
  proved require is_rising(numbers)
  claim result == numbers.has(number)

  find_rising(numbers, number) is not none
}

// Returns the numbers that are in both of two rising lists.
pub fn in_both(first: [Int], second: [Int]) -> List<Int> {
  proved require is_rising(first) and is_rising(second)
  claim is_rising(result)
  claim every number: Int {
    result.has(number) == (first.has(number) and second.has(number))
  }

  var both = List<Int>()
  for number in first {
    if has_rising(second, number) { both.push(number) }
  }

  both
}

// Whether these are the indexes of one or more of some items, in order and without repeats.
pub spec fn are_indexes(indexes: [Int], count: Int) -> Bool {
  indexes.size > 0 and is_rising(indexes) and every index in indexes { 0 <= index < count }
}

pub spec fn is_rising(numbers: [Int]) -> Bool {
  every later in 0..numbers.size {
    every earlier in 0..later { numbers[earlier] < numbers[later] }
  }
}

pub proof fn same_members(a: [Int], b: [Int]) {
  require is_rising(a), is_rising(b)
  require every number in a { b.has(number) }
  require every number in b { a.has(number) }
  claim a == b
}

pub proof fn has_all_when_full(indexes: [Int], count: Int) {
  require are_indexes(indexes, count)
  claim (indexes.size == count) == every index in 0..count { indexes.has(index) }

  prove every at, index in indexes { at <= index }
  prove every at, index in indexes { index <= count - (indexes.size - at) }

  if every index in 0..count { indexes.has(index) } {
    prove every index in indexes { range_list(0, count)[index] == index }
    same_members(indexes, range_list(0, count))
  }
}

pub spec fn members_before(numbers: [Int], end: Int) -> Int {
  range_list(0, end).count(number => numbers.has(number))
}

pub proof fn count_members(numbers: [Int], end: Int) {
  require is_rising(numbers), every number in numbers { 0 <= number < end }
  claim members_before(numbers, end) == numbers.size

  members = range_list(0, end).filter(number => numbers.has(number))
  prove every number in numbers { range_list(0, end)[number] == number and members.has(number) }
  same_members(numbers, members)
}
