// The settings that the reporter can change. The limits are those of the page's sliders.
import json { Json }

pub const max_phrase_length = 8
pub const max_bands = 24
pub const max_band_size = 8
pub const max_draw = 9999

pub type PhraseLength = Int where 1 <= it <= max_phrase_length
pub type BandCount = Int where 1 <= it <= max_bands
pub type BandSize = Int where 1 <= it <= max_band_size

// The percentage of a pair's phrases that have to be in both documents.
pub type Threshold = Int where 1 <= it <= 100

// Which set of scramblings is in use. The same draw always gives the same scramblings.
pub type Draw = Int where 1 <= it <= max_draw

// A signature is split into `bands` bands, of `size` numbers each.
pub data Banding { bands: BandCount = 8, size: BandSize = 3 }
pub Banding is Json

pub fn Banding.scramblings(self) -> Size { @bands * @size }

pub data Settings {
  phrase_length: PhraseLength = 3,
  banding: Banding = Banding {},
  threshold: Threshold = 50,
  draw: Draw = 1,
}

pub Settings is Json
