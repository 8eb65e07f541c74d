// A career as it's kept between runs. These types hold the intentions in the open, and may break
// any rule until they've been restored.
import bytes { Bytes }
import crc
import ./game { Case }

pub data SavedCareer { desks: List<SavedDesk>, campaign_size: Size, last_opened: Size }
pub SavedCareer is Bytes { is_saved = true }

pub data SavedDesk { game: SavedGame, wording: Text, record: SavedRecord? }

pub data SavedRecord { seasons: Int, hints: Size, shortest: Text }

pub data SavedGame {
  title: Text,
  brief: Text,
  advice: Text,
  allowance: Size,
  intention: Text,
  first_impression: Text,
  cases: List<Case>,
  seasons: Int,
  hints: Size,
  is_won: Bool,
  // None in a save from before these were kept.
  filled: List<Size>? = none,
}

const checksum_size = 4

pub fn encode(career: SavedCareer) -> List<u8> {
  claim decode(result) == career

  var contents = flipped(bytes.encode(career))
  contents.put_le32(crc.crc32(0, contents))
  contents
}

// Returns none if the contents are damaged.
pub fn decode(contents: [u8]) -> SavedCareer? {
  end = contents.size - checksum_size
  checksum = try contents.le32(end)
  if crc.crc32(0, contents[..end]) != checksum { return none }
  bytes.try_decode<SavedCareer>(flipped(contents[..end]))
}

// With every bit flipped, a text editor shows no words.
fn flipped(contents: [u8]) -> List<u8> { contents.map(byte => ~byte) }
