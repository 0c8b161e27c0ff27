// Finds the most items that two lists have in the same order. It's Hirschberg's method, which takes
// little memory, and each step works out 30 cells of the textbook table at once.

// With no more bits than this, a sum and its carry are still a small integer in a browser.
const block_size = 30
const full_block: u32 = (1 << block_size) - 1

pub fn longest_shared(a: [u32], b: [u32]) -> List<u32> {
  var start = 0, end = 0
  limit = min(a.size, b.size)
  while start < limit and a[start] == b[start] { start += 1 }
  while start + end < limit and a[a.size - 1 - end] == b[b.size - 1 - end] { end += 1 }
  a[..start] + by_halves(a[start..a.size - end], b[start..b.size - end]) + a[a.size - end..]
}

// Cuts `a` in half, and `b` wherever lets the two halves share the most.
fn by_halves(a: [u32], b: [u32]) -> List<u32> {
  if a.size <= 1 or b.is_empty() { return a.filter(item => b.has(item)) }

  half = a.size / 2
  before = shared_counts(a[..half], b)
  after = shared_counts(a[half..].reversed(), b.reversed())
  var cut = 0
  for at in 1..=b.size {
    if before[at] + after[b.size - at] > before[cut] + after[b.size - cut] { cut = at }
  }

  longest_shared(a[..half], b[..cut]) + longest_shared(a[half..], b[cut..])
}

// For each n up to b's size, the most items that `a` shares in order with the first n of `b`.
// That's the table's last row. A row is kept as one bit for each item of `b`, which is 0 where the
// count goes up (Crochemore, Iliopoulos, Pinzon and Reid, 2001).
fn shared_counts(a: [u32], b: [u32]) -> List<Int> {
  blocks = b.size.ceil_div(block_size)

  // Each different item of `a` has a row of bits in `places`, which say where it is in `b`.
  var starts = Map<u32, Size>()
  for item in a { _ = starts.get_or_insert(item, starts.size * blocks) }
  var places = List.filled(starts.size * blocks, u32(0))
  for at, item in b {
    start = starts.get(item) else continue
    places[start + at / block_size] |= u32(1) << (at % block_size)
  }

  var row = List.filled(blocks, full_block)
  for item in a {
    start = starts.get(item) else panic("each item has a row")
    matches = places[start..start + blocks]
    var carry: u32 = 0
    for at in 0..blocks {
      sum = row[at] + (row[at] & matches[at]) + carry
      row[at] = (sum | (row[at] & ~matches[at])) & full_block
      carry = sum >> block_size
    }
  }

  var counts: List<Int> = [0]
  for at in 0..b.size {
    counts.push(counts[at] + 1 - Int((row[at / block_size] >> (at % block_size)) & 1))
  }

  counts
}
