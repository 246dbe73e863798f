test "a node reads back from its row" (node: Node) {
  var row = [u8(0); max_row_size]
  size = node.encode(edit row)
  expect Node.decode(row[..size]) == node
}
