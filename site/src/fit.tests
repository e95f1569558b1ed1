// A dot stands for a letter that has been lifted out.
fn fits(row: Str, word: Str) -> List<List<Int>> {
  all_fits(row.bytes.map(char => if char == '.' { none } else { some(char) }), word)
}

expect fits("catat", "cat") == [[0, 1, 2], [0, 1, 4], [0, 3, 4]]
expect fits("c.tat", "cat") == [[0, 3, 4]]
expect fits("tac", "cat").is_empty()
expect fits("to", "too").is_empty()
expect fits("", "cat").is_empty()
expect spread([3, 4, 9]) == 6
