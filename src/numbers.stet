// A range as a list, for code that searches or filters it. `range_list` is only for claims.

pub fn numbers_below(count: Size) -> List<Int> {
  claim result == range_list(0, count)

  List.filled_by(count, number => Int(number))
}
