// Writes whole numbers briefly, as in "14–17, 22".

// `numbers` are in rising order.
pub fn spans(numbers: [Int]) -> List<Text> {
  var found = List<Text>(), start = 0
  for i, number in numbers {
    if numbers.get(i + 1) == number + 1 { continue }
    found.push(if start == i { "{number}" } else { "{numbers[start]}–{number}" })
    start = i + 1
  }

  found
}

expect spans([]).is_empty()
expect spans([3, 5, 6, 7, 9, 10, 12]) == ["3", "5–7", "9–10", "12"]
