test "a node and its attributes read back from their row" (saved: Row) {
  var row = [u8(0); max_row_size]
  size = saved.encode(edit row)
  expect Row.decode(row[..size]) == saved
}
