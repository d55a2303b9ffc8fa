// A part that paging skipped would be one that its asker can't see.
type FewIds = List<u8> where it.size <= 30
type SmallPage = Int where 1 <= it <= 4

test "the pages of some ids have each one once, in order" (numbers: FewIds, limit: SmallPage) {
  ids = Set.of(numbers.map(number => "{number}")).keys()
  var seen = List<Text>(), from = ""
  loop {
    page = of_ids<Text>(ids, Wanted { from, limit }, id => id)
    seen.extend(page.items)
    expect page.items.size == limit or page.next is none
    expect (page.next is none) == (seen.size == ids.size)
    from = page.next else break
  }

  expect seen == ids.sorted()
}
