// The rules of hints, for game's claims. Nothing here runs. They're worded apart from the code in
// game_hints on purpose, so that one slip can't change both.
part of game

// The outline is every word that isn't secret.
spec fn is_secret(word: Word) -> Bool {
  word is :term(:cargo(_) | :cause(_) | :packing(_) | :group(_))
}

spec fn secrets_in(intended: [Word]) -> Int { intended.count(word => is_secret(word)) }

// Counts the secret words that are at filled positions.
spec fn secrets_shown(intended: [Word], filled: [Size]) -> Int {
  claim 0 <= result <= secrets_in(intended)
  claim if filled.is_empty() { result == 0 }
  claim (result == secrets_in(intended))
    == every at, word in intended { not is_secret(word) or filled.has(at) }

  last = intended.last() else return 0
  end = intended.size - 1
  secrets_shown(intended[..end], filled) + Int(is_secret(last) and filled.has(end))
}

spec fn is_hint_of(intended: [Word], at: Int, filled: [Size], glimpse: Glimpse) -> Bool {
  word = intended.get(at) else return false
  if is_secret(word) and not filled.has(at) {
    word is :term(term) and glimpse == :blank(term.kind())
  } else {
    glimpse == :shown(word)
  }
}

spec fn has_got(wording: Policy, word: Word) -> Bool {
  any token in wording.tokens { token.word == word }
}

spec fn Game.has_blank_at(self, at: Int) -> Bool {
  @level.intention().known_words().get(at) is some(word) and is_secret(word) and not @filled.has(at)
}

// There's a blank here whose word she hasn't got.
spec fn Game.has_news_at(self, at: Int, wording: Policy) -> Bool {
  @has_blank_at(at) and not has_got(wording, @level.intention().known_words()[at])
}

// The first hint shows only the outline. A later one fills in the leftmost blank whose word she
// hasn't got, or the leftmost blank if she's got them all, and isn't counted if there's none.
pub spec fn Game.is_one_hint_on_from(self, earlier: Game, wording: Policy) -> Bool {
  size = earlier.level.intention().known_words().size
  if earlier.hints == 0 { return @hints == 1 and @filled.is_empty() }
  if every at in 0..size { not earlier.has_blank_at(at) } { return identical(self, earlier) }
  chosen = @filled.last() else return false
  @hints == earlier.hints + 1
    and @filled == earlier.filled + [chosen]
    and if any at in 0..size { earlier.has_news_at(at, wording) } {
      earlier.has_news_at(chosen, wording)
        and every at in 0..chosen { not earlier.has_news_at(at, wording) }
    } else {
      earlier.has_blank_at(chosen) and every at in 0..chosen { not earlier.has_blank_at(at) }
    }
}

// On the line that she sees, a later hint changes just one blank, and isn't spent on a word that
// she's got while any blank hides one that she hasn't.
pub proof fn no_hint_is_wasted(earlier: Game, later: Game, wording: Policy) {
  require later.has_level_of(earlier), later.is_one_hint_on_from(earlier, wording)
  require 0 < earlier.hints < later.hints

  spec before = earlier.glimpses()
  spec after = later.glimpses()
  spec intended = earlier.level.intention().known_words()
  claim later.filled.last() is some(at)
    and before[at] is :blank(_)
    and after[at] == :shown(intended[at])
    and (every other, glimpse in after { other == at or glimpse == before[other] })
    and if has_got(wording, intended[at]) {
      every other, glimpse in before { glimpse is :shown(_) or has_got(wording, intended[other]) }
    }
}

proof fn shows_one_more(intended: [Word], filled: [Size], at: Size) {
  require not filled.has(at)
  claim secrets_shown(intended, filled + [at])
    == secrets_shown(intended, filled) + Int(at < intended.size and is_secret(intended[at]))

  if not intended.is_empty() { shows_one_more(intended[..intended.size - 1], filled, at) }
}
