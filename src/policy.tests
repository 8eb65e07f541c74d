import unicode
import ./helpers { rare_line_breaks, spaces, wording_of }
import ./loss { all_losses }

const tea_rats_sacks = Loss { cargo: :tea, cause: :rats, packing: :sacks }
const tea_rats_tins = Loss { cargo: :tea, cause: :rats, packing: :tins }
const silk_rats_tins = Loss { cargo: :silk, cause: :rats, packing: :tins }
const silk_fire_sacks = Loss { cargo: :silk, cause: :fire, packing: :sacks }

fn pays(wording: Str, loss: Loss) -> Bool { Policy(wording).decide(loss) is :pay }
fn paid_count(wording: Str) -> Int { all_losses().count(loss => pays(wording, loss)) }

test "a blank policy pays nothing, and `all` pays everything" {
  expect paid_count("") == 0 and paid_count(" , ") == 0
  expect paid_count("all") == 360
}

test "words of one kind widen a phrase, and words of another narrow it" {
  expect paid_count("tea") == 8 * 5
  expect paid_count("tea silk") == 2 * 8 * 5
  expect paid_count("food luxury") == 5 * 8 * 5
  expect paid_count("tea fire") == 5
  expect paid_count("fire tea tins silk") == 2
  expect paid_count("all tea") == paid_count("tea")
}

test "a later clause overrules every earlier one" {
  expect not pays("food also cloth except rats", tea_rats_tins)
  expect not pays("food also cloth except rats", silk_rats_tins)
  expect not pays("food except rats also cloth", tea_rats_tins)
  expect pays("food except rats also cloth", silk_rats_tins)
}

test "`unless` only cancels its own clause" {
  expect pays("food except rats unless sealed", tea_rats_tins)
  expect not pays("food except rats unless sealed", tea_rats_sacks)
  expect not pays("food except rats unless sealed", silk_rats_tins)
  expect not pays("food except tea except rats unless sealed", tea_rats_tins)
  expect pays("tea also tins unless rats", tea_rats_tins)
  expect not pays("tea also tins unless rats", silk_rats_tins)
}

test "either of two let-outs is enough" {
  expect paid_count("all unless tea unless fire") == 8 * 7 * 5
}

test "capitals and punctuation make no difference, and aren't words" {
  expect Policy("  Food,except RATS;\nunless\tsealed.").word_count() == 5
  expect paid_count("  Food,except RATS;\nunless\tsealed.") == 120 - 3 * 3
}

test "what's half typed has no effect yet" {
  expect paid_count(each("food exc", "food except", "food except ra", "food unless é")) == 120
}

expect Policy("").flaw() is none
expect Policy("food except rats unless sealed also fire").flaw() is none
expect Policy("food and silk").flaw() == :unknown_word(1)
expect Policy("food except ra").flaw() == :unknown_word(2)
expect Policy("except rats").flaw() == :nothing_before(0)
expect Policy("food except").flaw() == :nothing_after(1)
expect Policy("food except unless tins").flaw() == :nothing_after(1)

// Unicode's white space is just its space separators, its line breaks and the tab.
fn parts_words(char: Char) -> Bool { char.is_space() or ",.;".chars.has(char) }

fn typed_words_of(policy: Policy) -> List<Str> {
  List.filled_by(policy.word_count(), position => policy.typed_word(position))
}

test "any text can be read, and its tokens are its words" (text: Str, loss: Loss) {
  policy = Policy(text)
  _ = (policy.decide(loss), policy.flaw())
  expect typed_words_of(policy)
    == unicode.split_where(text, parts_words).filter(piece => not piece.is_empty())
}

test "of all characters, just the spaces, tabs, line breaks and free marks part words" {
  set_time_limit(120s)
  for code in u32(0)..=0x10FFFF {
    char = Char.of(code) else continue
    expect Policy("a{char}b").word_count() == if parts_words(char) { 2 } else { 1 }
  }
}

test "which spaces or line breaks part the words changes neither the count nor a decision" (
  draft: List<(Word, u8)>,
) {
  plain = Policy(wording_of(draft.map(((word, _)) => word)))
  gaps = spaces + rare_line_breaks + "\t\r\n".char_list()
  spaced = Policy(draft.map(((word, pick)) => "{word.spelling()}{gaps[pick % gaps.size]}").join(""))
  expect typed_words_of(spaced) == typed_words_of(plain)
  expect all_losses().all(loss => spaced.decide(loss) == plain.decide(loss))
}

// A plain model of the rules as the player is told them. It works on the text, with sets of losses.
fn model_phrase(phrase: Str) -> Set<Loss> {
  var by_kind = Map<Kind, Set<Loss>>()
  for spelling in phrase.words() {
    some(:term(term)) = words.look_up(spelling) else panic("a phrase holds only terms")
    by_kind.get_or_insert(term.kind(), Set()).extend(all_losses().filter(loss => term.fits(loss)))
  }

  if by_kind.is_empty() { return Set() }
  Set.of(all_losses().filter(loss => by_kind.all((_, losses) => losses.has(loss))))
}

fn model_paid(wording: Str) -> Set<Loss> {
  var paid = Set<Loss>()
  for clause in wording.replace("also", "|").replace("except", "|-").split('|') {
    phrases = clause.trim_prefix("-").replace("unless", "|").split('|').map(model_phrase)
    var losses = phrases[0]
    for let_out in phrases[1..] { losses = losses.difference(let_out) }
    paid = if clause.starts_with("-") { paid.difference(losses) } else { paid.union(losses) }
  }

  paid
}

test "a wording pays what the plain model does" (chosen: List<Word>) {
  wording = wording_of(chosen)
  policy = Policy(wording)
  expect Set.of(all_losses().filter(loss => policy.decide(loss) is :pay)) == model_paid(wording)
}

fn reason(wording: Str, loss: Loss) -> Text {
  policy = Policy(wording)
  policy.quote(policy.deciding_words(loss))
}

expect reason("silk tea fire rats", tea_rats_tins) == "tea rats"
expect reason("food", silk_fire_sacks) == ""
expect reason("food also fire", silk_fire_sacks) == "also fire"
expect reason("food except rats mould unless sealed", tea_rats_sacks) == "except rats"

expect reason("food except rats mould unless sealed", tea_rats_tins)
  == "food except rats unless sealed"

expect reason("food except fire unless sealed", tea_rats_tins) == "food"
expect reason("food unless rats", tea_rats_tins) == "food unless rats"
expect reason("food also rats unless tins", tea_rats_tins) == "food"

test "the deciding words alone decide the same way" (chosen: List<Word>, loss: Loss) {
  wording = wording_of(chosen)
  expect pays(reason(wording, loss), loss) == pays(wording, loss)
}

test "deciding words are in order, and every term among them fits" (
  chosen: List<Word>,
  loss: Loss,
) {
  positions = Policy(wording_of(chosen)).deciding_words(loss)
  expect positions.is_sorted() and Set.of(positions).size == positions.size
  for position in positions {
    if chosen[position] is :term(term) { expect term.fits(loss) }
  }
}

test "words that take cover away are always named" (
  chosen: List<Word>,
  joiner: Joiner,
  term: Term,
) {
  (before, added) = (wording_of(chosen), "{joiner.name} {term.spelling()}")
  for loss in all_losses() {
    if pays(before, loss) and not pays("{before} {added}", loss) {
      expect reason("{before} {added}", loss).ends_with(added)
    }
  }
}
