fn numbers_in(line: Str) -> List<Int> { line.split(' ').filter_map(word => word.to_int()) }

test "a card that leaves and a column's limit read back as the same number" (number: Size) {
  expect numbers_in(leave(CardId(number))) == [number]
  expect numbers_in(column(Column { name: "todo", limit: number })) == [number]
}
