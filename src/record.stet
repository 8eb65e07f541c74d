// What the player has to show for a level that she has won.
import ./policy { Policy }

// The seasons and hints are those of her first win, since after that she has seen the answer.
pub data Record { seasons: Int, hints: Size, shortest: Policy }

// The first win stands, and the wording changes only for a shorter one.
pub spec fn Record.is_no_worse_than(self, earlier: Record) -> Bool {
  @seasons == earlier.seasons
    and @hints == earlier.hints
    and (@shortest == earlier.shortest or @shortest.word_count() < earlier.shortest.word_count())
}
