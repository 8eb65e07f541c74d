// Reads a wording, and decides losses by it.
//
// A wording is a row of phrases. The first phrase pays, and so does one after `also`. One after
// `except` refuses. Each of those begins a clause, and a phrase after `unless` is a let-out from
// the clause that it's in. The last clause that applies decides, and if none does, the loss is
// refused.
part policy_rules

import ./loss { Loss }
import ./words { Joiner, Kind, Term, Word }

pub type Verdict = pay | refuse

// One word as it was typed, at these bytes of the text. `word` is none if it's not in the
// vocabulary.
pub data Token { start: Size, end: Size, word: Word? }

// `position` counts the policy's tokens from 0, as does a Phrase's `joiner_position`.
pub data PlacedTerm { term: Term, position: Size }

pub data Phrase { joiner_position: Size? = none, terms: List<PlacedTerm> = [] }

pub data Clause { verdict: Verdict, phrase: Phrase, let_outs: List<Phrase> = [] }

// Why a wording can't be issued. Each holds the position of the token to blame.
pub type Flaw = unknown_word(Size) | nothing_before(Size) | nothing_after(Size)

pub type Policy {
  pub readonly text: Text,
  pub readonly tokens: List<Token>,
  pub readonly clauses: List<Clause>,
}
  claim are_tokens_of(@text, @tokens)
  claim are_clauses_of(@tokens, @clauses)

// Any text can be read, so that a wording that's half typed still decides losses. An unknown word
// has no effect, and nor has a phrase with no terms.
pub fn Policy.new(text: Str) -> Policy {
  claim result.text == text

  tokens = split_tokens(text)
  Policy { text, clauses: gather_clauses(tokens), tokens }
}

fn is_separator(char: Char) -> Bool {
  is_space(char) or is_line_break(char) or char is '\t' | ',' | '.' | ';'
}

fn is_line_break(char: Char) -> Bool {
  char is '\n' | '\u{B}' | '\u{C}' | '\r' | '\u{85}' | '\u{2028}' | '\u{2029}'
}

// These are Unicode's space separators, which are its category Zs.
fn is_space(char: Char) -> Bool {
  char is ' ' | '\u{A0}' | '\u{1680}' | '\u{202F}' | '\u{205F}' | '\u{3000}'
    or char is '\u{2000}'..='\u{200A}'
}

// Returns where the run of separators, or of other characters, that starts at `from` ends.
fn end_of_run(text: Str, from: Size, of_separators: Bool) -> Size {
  proved require text.is_boundary(from)
  claim from <= result and text.is_boundary(result)
  claim every at in from..result { is_gap(text, at) == of_separators }
  claim result == text.size or is_gap(text, result) != of_separators

  var end = from
  while text.bytes.decode_char(end) is some((char, size)) and is_separator(char) == of_separators {
    // It steps over whole characters, so it never stops inside a wide space.
    invariant text.is_boundary(end)

    proof is_whole_char(text, end)
    end += size
  }

  end
}

// Text is valid UTF-8, so a run never stops at bytes that can't be decoded.
proof fn is_whole_char(text: [u8], at: Int) {
  require is_utf8(text), text.is_boundary(at)
  claim if at < text.size {
    utf8_whole(text, at) and text.is_boundary(at + utf8_width(text[at]))
  }
}

fn split_tokens(text: Str) -> List<Token> {
  claim are_tokens_of(text, result)

  var tokens = List<Token>(), start = end_of_run(text, 0, of_separators: true)
  proof no_word_starts(text, 0, start)
  while start < text.size {
    invariant text.is_boundary(start) and (start == text.size or starts_word(text, start))
    invariant tokens.map(token => Int(token.start)) == word_starts(text, start)
    invariant every token in tokens { is_token_of(text, token) }

    end = end_of_run(text, start, of_separators: false)
    tokens.push(Token { start, end, word: words.look_up(text[start..end]) })
    next = end_of_run(text, end, of_separators: true)
    prove word_starts(text, start + 1) == word_starts(text, start) + [start]
    proof no_word_starts(text, start + 1, next)
    start = next
  }

  tokens
}

proof fn no_word_starts(text: [u8], from: Int, to: Int) {
  require 0 <= from <= to, every at in from..to { not starts_word(text, at) }
  claim word_starts(text, to) == word_starts(text, from)
}

fn gather_clauses(tokens: [Token]) -> List<Clause> {
  claim are_clauses_of(tokens, result)

  var clauses = List<Clause>(), clause = Clause { verdict: :pay, phrase: Phrase {} }
  for position, token in tokens {
    invariant written_out(clauses) + clause_words(clause) == typed_words(tokens, position)
    invariant is_joined(clause, clauses.size == 0) and is_typed(tokens, clause)
    invariant every at, done in clauses { is_joined(done, at == 0) and is_typed(tokens, done) }

    word = token.word else continue
    match word {
      :term(term) => clause.add_term(PlacedTerm { term, position })
      :joiner(:unless) => clause.let_outs.push(Phrase { joiner_position: position })
      :joiner(joiner) => {
        verdict = if joiner is :except { Verdict.refuse } else { Verdict.pay }
        next = Clause { verdict, phrase: Phrase { joiner_position: position } }
        clauses.push(replace(edit clause, next))
      }
    }
  }

  clauses.push(clause)
  clauses
}

fn Clause.add_term(edit self, placed: PlacedTerm) {
  claim clause_words(self)
    == clause_words(old self) + [PlacedWord { word: :term(placed.term), position: placed.position }]

  if @let_outs.is_empty() { return @phrase.terms.push(placed) }
  @let_outs[@let_outs.size - 1].terms.push(placed)
}

pub fn Policy.word_count(self) -> Size {
  // Every word that was typed counts toward the allowance, whether or not it's known.
  claim result == word_starts(@text, @text.size).size

  @tokens.size
}

pub fn Policy.known_words(self) -> List<Word> {
  claim result == typed_words(@tokens, @tokens.size).map(placed => placed.word)

  @tokens.filter_map(token => token.word)
}

pub fn Policy.typed_word(self, position: Size) -> Str {
  @text[@tokens[position].start..@tokens[position].end]
}

// Returns the first thing that's wrong with the wording, apart from its length.
pub fn Policy.flaw(self) -> Flaw? {
  claim (result is none) == is_readable(@tokens)

  // The word that's blamed really is at fault.
  claim match result {
    some(:unknown_word(at)) => at < @tokens.size and @tokens[at].word is none
    some(:nothing_before(at)) => is_joiner_at(@tokens, at) and not is_term_at(@tokens, at - 1)
    some(:nothing_after(at)) => is_joiner_at(@tokens, at) and not is_term_at(@tokens, at + 1)
    none => true
  }

  for position, token in @tokens {
    word = token.word else return :unknown_word(position)
    if word is :term(_) { continue }
    if position == 0 { return :nothing_before(position) }
    next = @tokens.get(position + 1) else return :nothing_after(position)
    if next.word is some(:joiner(_)) { return :nothing_after(position) }
  }

  none
}

// Terms of one kind are alternatives, and every kind that's mentioned has to be met.
fn Phrase.fits(self, loss: Loss) -> Bool {
  claim result == describes(self, loss)

  not @terms.is_empty() and Kind.all.all(kind => @allows(kind, loss))
}

fn Phrase.allows(self, kind: Kind, loss: Loss) -> Bool {
  @terms.all(placed => placed.term.kind() != kind)
    or @terms.any(placed => placed.term.kind() == kind and placed.term.fits(loss))
}

fn Clause.applies(self, loss: Loss) -> Bool {
  @phrase.fits(loss) and not @let_outs.any(let_out => let_out.fits(loss))
}

// Returns the position of the clause that has the last word.
pub fn Policy.deciding_clause(self, loss: Loss) -> Size? {
  @clauses.find_last_where(clause => clause.applies(loss))
}

pub fn Policy.decide(self, loss: Loss) -> Verdict {
  // A loss is paid just when some clause pays it, and no later one refuses it.
  claim (result is :pay) == any at in 0..@clauses.size {
    says(@clauses[at], :pay, loss)
      and every later in at + 1..@clauses.size { not says(@clauses[later], :refuse, loss) }
  }

  if @deciding_clause(loss) is some(at) { @clauses[at].verdict } else { :refuse }
}

// Returns the positions of the words that decide this loss, in order. They're the words that fit it
// in the deciding clause, and in any later clause that would have overruled that one but for a
// let-out. There are none if it's refused just because nothing covers it.
pub fn Policy.deciding_words(self, loss: Loss) -> List<Size> {
  // They're just the words that the deciding clause, and those after it, turn on.
  claim every position: Size {
    result.has(position) == any at, clause in @clauses {
      is_unopposed(@clauses, at, loss) and turns_on(clause, @decide(loss), loss, position)
    }
  }

  // She's never left without a reason, unless no clause refuses the loss or even offers to pay it.
  claim result.is_empty() == every clause in @clauses {
    not says(clause, :refuse, loss)
      and not (clause.verdict is :pay and describes(clause.phrase, loss))
  }

  // Each is a word that she typed, and none is a term that has nothing to do with the loss.
  claim every position in result { is_relevant(@tokens, position, loss) }

  decider = @deciding_clause(loss)
  verdict = @decide(loss)
  var positions = List<Size>()
  for at, clause in @clauses {
    invariant every position: Size {
      positions.has(position) == any done in 0..at {
        is_unopposed(@clauses, done, loss) and turns_on(@clauses[done], verdict, loss, position)
      }
    }

    invariant positions.is_empty() == every done in 0..at {
      done < (decider else -1)
        or (done != decider
          and (@clauses[done].verdict == verdict or not describes(@clauses[done].phrase, loss)))
    }

    prove is_unopposed(@clauses, at, loss) == (at >= (decider else -1))
    if at == decider {
      positions += clause.phrase.fitting_words(loss)
    } else if at > (decider else -1) and clause.verdict != verdict and clause.phrase.fits(loss) {
      let_out = clause.let_outs.first_where(phrase => phrase.fits(loss))
        else panic("a clause after the deciding one doesn't apply")
      positions += clause.phrase.fitting_words(loss) + let_out.fitting_words(loss)
    }
  }

  positions
}

fn Phrase.fitting_words(self, loss: Loss) -> List<Size> {
  claim every position: Size { result.has(position) == bears_by(self, loss, position) }
  claim if describes(self, loss) { not result.is_empty() }

  var positions = List<Size>()
  if @joiner_position is some(position) { positions.push(position) }
  for placed in @terms {
    if placed.term.fits(loss) { positions.push(placed.position) }
  }

  positions
}

// Returns the words at these positions, with a space between each two.
pub fn Policy.quote(self, positions: [Size]) -> Text {
  positions.map(position => @typed_word(position)).join(" ")
}
