// A career as it's kept between runs. These types hold the intentions in the open, and may break
// any rule until they've been restored.
import ./game { Case }

pub data SavedCareer { desks: List<SavedDesk>, campaign_size: Size, last_opened: Size }

pub data SavedDesk { game: SavedGame, wording: Text, record: SavedRecord? }

pub data SavedRecord { seasons: Int, hints: Size, shortest: Text }

pub data SavedGame {
  title: Text,
  brief: Text,
  advice: Text,
  allowance: Size,
  intention: Text,
  first_impression: Text,
  cases: List<Case>,
  seasons: Int,
  hints: Size,
  is_won: Bool,
}
