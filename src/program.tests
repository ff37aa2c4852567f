fn sweep(first: Page, last: Page) -> Step { :sweep(:read, Span { first, last }) }

fn pages_of(take steps: List<Step>, seed: Int = 1) -> List<Page> {
  var cursor = Cursor(steps, random.new(seed)), pages = List<Page>()
  while not cursor.is_done() {
    reference = cursor.next() else panic("a cursor that isn't done has a reference")
    pages.push(reference.page)
  }

  expect cursor.next() is none
  pages
}

test "repeats nest" {
  expect pages_of([:repeat(2), sweep(0, 1), :repeat(3), sweep(7, 7), :end, :end, sweep(9, 9)])
    == [0, 1, 7, 7, 7, 0, 1, 7, 7, 7, 9]
}

test "a scatter covers its span and no more, and its seed repeats it" {
  steps: List<Step> = [:scatter(:write, Span { first: 5, last: 8 }, 200)]
  pages = pages_of(steps)
  expect pages.size == 200
  expect Set.of(pages).keys().sorted() == [5, 6, 7, 8]
  expect pages == pages_of(steps) and pages != pages_of(steps, seed: 2)
}

test "a sweep reaches the highest page" {
  top = u32.max_value()
  expect pages_of([sweep(top - 1, top)]) == [top - 1, top]
}
