// The rules as the player is told them, for policy's claims. They're worded apart from the code on
// purpose, so that one slip can't change both.
part of policy

// A gap is a space of any kind, a tab, a line break, a comma, a full stop, a semicolon or an end of
// the text.
spec fn is_gap(text: [u8], at: Int) -> Bool {
  at < 0
    or at >= text.size
    or text[at] is ' ' | '\t' | '\n' | 0x0B | 0x0C | '\r' | ',' | '.' | ';'
    or wide_gap_size(text, at) > 0
    or wide_gap_size(text, at - 1) > 1
    or wide_gap_size(text, at - 2) > 2
}

// How many bytes the space or line break that starts here takes, if it's one of those beyond ASCII.
spec fn wide_gap_size(text: [u8], at: Int) -> Int {
  if at < 0 or at >= text.size { return 0 }
  match text[at..] {
    [0xC2, 0x85, ..] => 2               // U+0085
    [0xC2, 0xA0, ..] => 2               // U+00A0
    [0xE1, 0x9A, 0x80, ..] => 3         // U+1680
    [0xE2, 0x80, 0x80..=0x8A, ..] => 3  // U+2000 to U+200A
    [0xE2, 0x80, 0xA8..=0xA9, ..] => 3  // U+2028 and U+2029
    [0xE2, 0x80, 0xAF, ..] => 3         // U+202F
    [0xE2, 0x81, 0x9F, ..] => 3         // U+205F
    [0xE3, 0x80, 0x80, ..] => 3         // U+3000
    else => 0
  }
}

spec fn starts_word(text: [u8], at: Int) -> Bool { is_gap(text, at - 1) and not is_gap(text, at) }

spec fn word_starts(text: [u8], end: Int) -> [Int] {
  range_list(0, end).filter(at => starts_word(text, at))
}

// A token runs up to the next gap, and holds the word that's spelled there, if there is one.
spec fn is_token_of(text: [u8], token: Token) -> Bool {
  token.start < token.end <= text.size
    and is_gap(text, token.end)
    and every at in token.start..token.end { not is_gap(text, at) }
    and every word: Word {
      (token.word == word) == word.spelling().equals_no_case_ascii(text[token.start..token.end])
    }
}

// There's a token wherever a word starts, in order, and there are no others.
spec fn are_tokens_of(text: [u8], tokens: [Token]) -> Bool {
  tokens.map(token => Int(token.start)) == word_starts(text, text.size)
    and every token in tokens { is_token_of(text, token) }
}

// These write clauses out as words, where the code reads words in as clauses.
spec data PlacedWord { word: Word, position: Int }

spec fn typed_words(tokens: [Token], end: Int) -> [PlacedWord] {
  if end <= 0 or end > tokens.size { return [] }
  word = tokens[end - 1].word else return typed_words(tokens, end - 1)
  typed_words(tokens, end - 1) + [PlacedWord { word, position: end - 1 }]
}

spec fn phrase_words(phrase: Phrase, joiner: Joiner) -> [PlacedWord] {
  terms =
    phrase.terms.map(placed => PlacedWord { word: :term(placed.term), position: placed.position })
  position = phrase.joiner_position else return terms
  [PlacedWord { word: :joiner(joiner), position }] + terms
}

spec fn clause_words(clause: Clause) -> [PlacedWord] {
  phrase_words(clause.phrase, if clause.verdict is :pay { :also } else { :except })
    + clause.let_outs.flat_map(let_out => phrase_words(let_out, :unless))
}

spec fn written_out(clauses: [Clause]) -> [PlacedWord] {
  clauses.flat_map(clause => clause_words(clause))
}

// The opening phrase pays, and it's the only one with no joiner. So there's just one set of clauses
// that's written out as any given words.
spec fn is_joined(clause: Clause, is_first: Bool) -> Bool {
  (clause.phrase.joiner_position is none) == is_first
    and (clause.verdict is :pay or not is_first)
    and every let_out in clause.let_outs { let_out.joiner_position is not none }
}

spec fn stands_in(tokens: [Token], phrase: Phrase) -> Bool {
  (phrase.joiner_position is not some(at) or is_joiner_at(tokens, at))
    and every placed in phrase.terms {
      placed.position < tokens.size and tokens[placed.position].word == :term(placed.term)
    }
}

// Each position that the clause holds points to the word that it should.
spec fn is_typed(tokens: [Token], clause: Clause) -> Bool {
  stands_in(tokens, clause.phrase)
    and every let_out in clause.let_outs { stands_in(tokens, let_out) }
}

// Writing the clauses out again gives every known word that was typed, each in its place.
spec fn are_clauses_of(tokens: [Token], clauses: [Clause]) -> Bool {
  written_out(clauses) == typed_words(tokens, tokens.size)
    and every at, clause in clauses { is_joined(clause, at == 0) and is_typed(tokens, clause) }
}

spec fn is_term_at(tokens: [Token], at: Int) -> Bool {
  0 <= at < tokens.size and tokens[at].word is some(:term(_))
}

spec fn is_joiner_at(tokens: [Token], at: Int) -> Bool {
  0 <= at < tokens.size and tokens[at].word is some(:joiner(_))
}

// Every word is known, and every joiner stands between two terms.
spec fn is_readable(tokens: [Token]) -> Bool {
  every at in 0..tokens.size {
    is_term_at(tokens, at)
      or (is_joiner_at(tokens, at) and is_term_at(tokens, at - 1) and is_term_at(tokens, at + 1))
  }
}

// Terms of one kind are alternatives, and every kind that's mentioned has to be met.
spec fn describes(phrase: Phrase, loss: Loss) -> Bool {
  phrase.terms.size > 0 and every placed in phrase.terms {
    any other in phrase.terms {
      other.term.kind() == placed.term.kind() and other.term.fits(loss)
    }
  }
}

spec fn says(clause: Clause, verdict: Verdict, loss: Loss) -> Bool {
  clause.verdict == verdict
    and describes(clause.phrase, loss)
    and every let_out in clause.let_outs { not describes(let_out, loss) }
}

// A phrase bears on a loss by its joiner, and by each of its terms that fits the loss.
spec fn bears_by(phrase: Phrase, loss: Loss, position: Size) -> Bool {
  phrase.joiner_position == position
    or any placed in phrase.terms { placed.position == position and placed.term.fits(loss) }
}

spec fn is_in_force(clause: Clause, loss: Loss) -> Bool { says(clause, clause.verdict, loss) }

// No clause after this one is in force.
spec fn is_unopposed(clauses: [Clause], at: Int, loss: Loss) -> Bool {
  every later, clause in clauses { later <= at or not is_in_force(clause, loss) }
}

// A clause that's in force turns on the words of its phrase. One that would have reversed the
// verdict turns on those too, and on the words of the first let-out that stopped it.
spec fn turns_on(clause: Clause, verdict: Verdict, loss: Loss, position: Size) -> Bool {
  if is_in_force(clause, loss) { return bears_by(clause.phrase, loss, position) }
  if clause.verdict == verdict or not describes(clause.phrase, loss) { return false }
  bears_by(clause.phrase, loss, position) or any first, let_out in clause.let_outs {
    describes(let_out, loss)
      and every earlier in 0..first { not describes(clause.let_outs[earlier], loss) }
      and bears_by(let_out, loss, position)
  }
}

spec fn is_relevant(tokens: [Token], at: Int, loss: Loss) -> Bool {
  is_joiner_at(tokens, at)
    or (is_term_at(tokens, at) and tokens[at].word is some(:term(term)) and term.fits(loss))
}
