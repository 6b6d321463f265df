// A map from numbers to values that's cheap to copy, however much it holds. The UI copies the game
// for every key, so a plain Map would make each key slower than the last.

// Copies share their pages. A change copies the table of pages and one page, and no other entry.
const page_size = 4096

pub type PagedMap<V: Owned> { pages: Frozen<Map<u32, Frozen<Map<u32, V>>>> }

pub fn PagedMap.new<V: Copy + Owned>() -> PagedMap<V> {
  claim every number: u32 { result.get(number) is none }

  PagedMap { pages: Frozen.of(Map()) }
}

pub fn PagedMap.get<V: Copy + Owned>(self, number: u32) -> V? {
  page = try @pages.value.get(number / page_size)
  page.value.get(number)
}

pub fn PagedMap.put<V: Copy + Owned>(edit self, number: u32, take value: V) {
  claim identical(@get(number), some(value))
  claim every other: u32 {
    other == number or identical(@get(other), (old self).get(other))
  }

  @pages.edit_value(pages => {
    edit page = pages.get_or_insert(number / page_size, Frozen.of(Map()))
    page.edit_value(entries => entries[number] = value)
  })
}
