test "pages are numbered from 0, a block at a time" {
  var numbering = Numbering()
  pages: List<Page> = [u32.max_value(), 64, 127, 0, u32.max_value() - 1, 64]
  expect pages.map(page => numbering.renumber(page)) == [63, 64, 127, 128, 62, 64]
}
