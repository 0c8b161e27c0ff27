// Signatures are split into bands, and each band has its own buckets. Two documents share a bucket
// when every number in one band agrees.
import ./settings { Banding, BandCount, BandSize }
import ./signatures { Signature }

pub fn band_of(signature: [u32], band: Size, size: BandSize) -> [u32] {
  require (band + 1) * size <= signature.size
  claim result == signature[band * size..band * size + size]

  signature[band * size..(band + 1) * size]
}

// Whether `bands` are just those in which the two signatures agree.
pub spec fn are_shared_bands(bands: [Size], first: [u32], second: [u32], banding: Banding) -> Bool {
  size = banding.size
  first.size == second.size == banding.bands * size
    and bands.all(band => band < banding.bands)
    and every band in 0..banding.bands {
      bands.has(band)
        == (first[band * size..band * size + size] == second[band * size..band * size + size])
    }
}

// The bands in which two documents share a bucket.
pub fn shared_bands(first: [u32], second: [u32], banding: Banding) -> List<Size> {
  require first.size == second.size == banding.scramblings()
  claim are_shared_bands(result, first, second, banding)

  var shared = List<Size>()
  for band in 0..banding.bands {
    if band_of(first, band, banding.size) == band_of(second, band, banding.size) {
      shared.push(band)
    }
  }

  shared
}

// One band's buckets. Each is labeled by its numbers, and holds positions in `signatures`.
pub fn fill(signatures: [Signature], band: Size, size: BandSize) -> Map<List<u32>, List<Size>> {
  require every signature in signatures { (band + 1) * size <= signature.size }
  claim every at, signature in signatures {
    result.get(band_of(signature, band, size)) is some(members) and members.has(at)
  }

  claim every label, members in result {
    every at in members {
      at < signatures.size and band_of(signatures[at], band, size) == label
    }
  }

  var buckets = Map<List<u32>, List<Size>>()
  for at, signature in signatures {
    buckets.get_or_insert(band_of(signature, band, size), []).push(at)
  }

  buckets
}

// The chance that a pair shares a bucket, if `share` of its phrases are in both documents and the
// scramblings are drawn at random.
pub fn chance_of_sharing(share: F64, banding: Banding) -> F64 {
  chance_in_one_band = share.pow(F64(banding.size))
  1.0 - (1.0 - chance_in_one_band).pow(F64(banding.bands))
}

// Another way to split the same signatures that would reverse whether this pair shares a bucket.
// It's the one whose bands are closest in size to the present ones.
pub fn regrouping(first: [u32], second: [u32], banding: Banding) -> Banding? {
  require first.size == second.size == banding.scramblings()
  claim if result is some(other) {
    other.scramblings() == banding.scramblings()
      and shared_bands(first, second, other).is_empty()
        != shared_bands(first, second, banding).is_empty()
  }

  is_apart = shared_bands(first, second, banding).is_empty()
  bandings_of(first.size)
    .filter(other => shared_bands(first, second, other).is_empty() != is_apart)
    .min_by(other => (other.size - banding.size).abs())
}

fn bandings_of(scramblings: Size) -> List<Banding> {
  var bandings = List<Banding>()
  for size in 1..=settings.max_band_size {
    if scramblings % size == 0 and BandCount.of(scramblings / size) is some(bands) {
      bandings.push(Banding { bands, size })
    }
  }

  bandings
}
