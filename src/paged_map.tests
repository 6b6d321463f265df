// These are on both sides of the edges of pages, and at both ends of the numbers.
const numbers: [u32; 7] = [0, 1, page_size - 1, page_size, page_size + 1, 4294967294, 4294967295]

test "it agrees with a plain Map, and a change leaves a copy alone" (puts: List<(u8, Int)>) {
  var paged = PagedMap.new<Int>(), plain = Map<u32, Int>()
  for (choice, value) in puts {
    number = numbers[choice % numbers.size]
    before = paged
    paged.put(number, value)
    expect before.get(number) == plain.get(number)

    plain[number] = value
    for other in numbers { expect paged.get(other) == plain.get(other) }
  }
}
