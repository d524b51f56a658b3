// Lists of records' positions, in ascending order.

pub spec fn are_ascending_positions(positions: [Size], count: Int) -> Bool {
  every i, position in positions {
    position < count and every j in 0..i { positions[j] < position }
  }
}

pub fn positions_where(count: Size, matches: fn(Size) -> Bool) -> List<Size> {
  claim are_ascending_positions(result, count)
  claim every position in 0..count { result.has(position) == matches(position) }

  var positions = List<Size>()
  for position in 0..count {
    if matches(position) { positions.push(position) }
  }

  positions
}
