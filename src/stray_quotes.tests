test "a line feed is found between quotes, wherever the blocks begin and end" {
  size = 2 * block_size + 5
  for close in 0..size {
    for open in 0..close {
      for at in 0..size {
        if at == open or at == close { continue }
        var piece = List.filled(size, u8('a'))
        (piece[0], piece[size - 1]) = (u8('\n'), u8('\n'))
        (piece[open], piece[close], piece[at]) = (u8('"'), u8('"'), u8('\n'))
        expect has_quoted_line_feed(piece) == (open < at < close)
      }
    }
  }
}
