// Writes whole numbers briefly, as in "14–17, 22".

// `numbers` are in rising order.
pub fn spans(numbers: [Int]) -> List<Text> {
  stretches(numbers)
    .map(((first, last)) => if first == last { "{first}" } else { "{first}–{last}" })
}

// The first and the last of each unbroken stretch.
pub fn stretches(numbers: [Int]) -> List<(Int, Int)> {
  var found = List<(Int, Int)>(), start = 0
  for i, number in numbers {
    if numbers.get(i + 1) == number + 1 { continue }
    found.push((numbers[start], number))
    start = i + 1
  }

  found
}

expect spans([]).is_empty()
expect spans([3, 5, 6, 7, 9, 10, 12]) == ["3", "5–7", "9–10", "12"]
