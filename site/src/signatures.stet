// MinHash. Each phrase has a number, each scrambling puts those numbers in a new order, and a
// document's signature is its smallest number under each scrambling.
import fnv
import ./settings { Draw }

pub type Signature = List<u32>

pub fn phrase_number(phrase: Str) -> u32 { mix(fnv.hash_32(phrase)) }

// A scrambling depends only on its draw and its place, so a longer signature begins with the
// shorter one.
pub type Scrambling { key: u32 }

pub fn Scrambling.new(draw: Draw, index: Size) -> Scrambling {
  Scrambling { key: mix(mix(u32(draw)) +% u32.wrap(index)) }
}

pub fn Scrambling.apply(self, number: u32) -> u32 { mix(number ^ @key) }

pub fn Scrambling.smallest(self, numbers: [u32]) -> u32 {
  require not numbers.is_empty()
  claim every number in numbers { result <= @apply(number) }
  claim any number in numbers { result == @apply(number) }

  var smallest = @apply(numbers[0])
  for number in numbers { smallest = min(smallest, @apply(number)) }
  smallest
}

pub fn sign(numbers: [u32], draw: Draw, size: Size) -> Signature {
  require not numbers.is_empty()
  claim result.size == size
  claim every index, kept in result { kept == Scrambling(draw, index).smallest(numbers) }

  List.filled_by(size, index => Scrambling(draw, index).smallest(numbers))
}

// The number of places in which two signatures have the same number.
pub fn agreements(first: [u32], second: [u32]) -> Int {
  require first.size == second.size
  claim result == range_list(0, first.size).count(index => first[index] == second[index])

  var count = 0
  for index, number in first {
    if number == second[index] { count += 1 }
  }

  count
}

// MurmurHash3's finalizer. Each step can be undone, so different numbers stay different.
fn mix(number: u32) -> u32 {
  once = (number ^ (number >> 16)) *% 0x85eb_ca6b
  twice = (once ^ (once >> 13)) *% 0xc2b2_ae35
  twice ^ (twice >> 16)
}
