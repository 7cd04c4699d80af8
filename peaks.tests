// With few different numbers, there are many ties.
type Small = Int where 0 <= it <= 5

test "the peak is that of a plain list" (
  first: Small,
  rest: List<Small>,
  raises: List<(u8, Small)>,
) {
  var heights: List<Amount> = [first]
  for height in rest { heights.push(height) }

  var peaks = Peaks.new(heights)
  expect peaks.highest() == last_highest(heights)
  for (pick, amount) in raises {
    last = Int(pick) % heights.size
    peaks.raise_through(last, amount)
    for index in 0..=last { heights[index] += amount }
    expect peaks.highest() == last_highest(heights)
    for index in 0..heights.size {
      expect peaks.highest_through(index) == last_highest(heights[..index + 1])
    }
  }
}

fn last_highest(heights: [Amount]) -> Peak {
  var best = Peak { index: 0, height: heights[0] }
  for index, height in heights {
    if height >= best.height { best = Peak { index, height } }
  }

  best
}

test "padding is never the peak" {
  size = each(1..10)
  expect Peaks.new(List<Amount>.filled(size, 0)).highest() == Peak { index: size - 1, height: 0 }
}
