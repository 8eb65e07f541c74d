// The first hint shows the intention's outline, and each one after that fills in a blank.
part of game

// One word of the intention, as far as the hints have shown it.
pub type Glimpse = shown(Word) | blank(Kind)

// Fills in the leftmost blank whose word isn't in her wording, or else the leftmost of all.
pub fn Game.take_hint(edit self, wording: Policy) {
  claim identical(self, Game { ..old self, hints: @hints, filled: @filled })
  claim @hints - old @hints == Int(old @hints <= secrets_in(@level.intention().known_words()))
  claim @is_one_hint_on_from(old self, wording)

  if @hints > 0 {
    (intended, got) = (@level.intention().known_words(), wording.known_words())
    leftmost = find_blank(intended, @filled, _ => true) else return
    chosen = find_blank(intended, @filled, word => not got.has(word)) else leftmost
    prove every word in intended { got.has(word) == has_got(wording, word) }
    proof shows_one_more(intended, @filled, chosen)
    @filled.push(chosen)
  }

  @hints += 1
}

// Returns the position of the leftmost blank that isn't filled in, and that hides a wanted word.
fn find_blank(intended: [Word], filled: [Size], is_wanted: fn(Word) -> Bool) -> Size? {
  for at, word in intended {
    if blank_kind(word) is not none and not filled.has(at) and is_wanted(word) { return at }
  }

  none
}

// Returns none for a word that's part of the outline, which is a joiner or `all`.
fn blank_kind(word: Word) -> Kind? {
  if word is :term(term) and term is not :everything { term.kind() } else { none }
}

// Returns nothing before the first hint.
pub fn Game.glimpses(self) -> List<Glimpse> {
  // Nothing is given away that she hasn't asked for.
  claim if @hints == 0 {
    result.is_empty()
  } else {
    result.count(glimpse => glimpse is :shown(word) and is_secret(word)) < @hints
  }

  // A hint never lies, and a blank shows its word just when a hint has filled it in.
  claim if @hints > 0 {
    intended = @level.intention().known_words()
    result.size == intended.size
      and every at, glimpse in result { is_hint_of(intended, at, @filled, glimpse) }
  }

  var glimpses = List<Glimpse>()
  if @hints == 0 { return glimpses }
  known = @level.intention().known_words()
  for at, word in known {
    invariant glimpses.size == at
    invariant glimpses.count(glimpse => glimpse is :shown(shown) and is_secret(shown))
      == secrets_shown(known[..at], @filled)

    if blank_kind(word) is some(kind) and not @filled.has(at) {
      glimpses.push(:blank(kind))
    } else {
      glimpses.push(:shown(word))
    }
  }

  glimpses
}
