// Typing words: the list of them, Tab, what parts them, and what keeps the fleet in port.
import ./helpers { rare_line_breaks, spaces }
import ./keystrokes { backspace, control_k, control_l, left, season }
import ./player { Action, Player, last_line, player_in_level, screen_after }
import ./policy { Policy }
import ./words { vocabulary }

// Enters the text both ways in turn, and returns the screen.
fn type_or_paste(edit player: Player, text: Str) -> Text {
  player.act(each(Action.text(text), Action.paste(text)))
  player.look().text()
}

// Pastes the wording on a blank desk, and returns the last line once Enter has failed to sail.
fn objection_to(wording: Str) -> Text {
  var player = player_in_level(1)
  _ = player.paste(wording)
  screen = player.press("\r")
  expect player.app.screen is :desk
  last_line(screen)
}

// Turns each code back into its character.
fn read_back(shown: Str) -> Text {
  (before, some(rest)) = shown.cut_text("<U+") else return shown
  (digits, some(after)) = rest.cut('>') else panic("a code isn't closed")
  expect digits.size >= 4 and digits == digits.upper_ascii()
  code = digits.parse_digits(16) else panic("a code isn't hex")
  char = Char.of(u32(code)) else panic("no character has that code")
  expect char is not ' '..='~'
  "{before}{char}{read_back(after)}"
}

test "the screen lists every word, and what each group stands for" {
  screen = screen_after("")
  for word in vocabulary { expect screen.words().has(word.spelling()) }
  expect screen.contains("fragile china clocks glass")
  expect screen.contains("theft   pirates crew")
}

test "Tab finishes a word" {
  expect screen_after("fo\texc\tra\t").contains("food except rats")
}

test "Tab takes the first word that fits, and keeps her capitals" {
  (typed, wording) = each(
    ("a", "also "),
    ("c", "cloth "),
    ("s", "sealed "),
    ("w", "water "),
    ("FO", "FOod "),
    ("zz", "zz"),
  )
  expect player_in_level(1, "{typed}\t").wording() == wording
}

test "the screen says why the fleet can't sail" {
  expect screen_after("food and\r").contains("“and” isn't in the word list.")
  expect screen_after("except tea\r").contains("“except” needs a phrase before it")
  expect screen_after("food also\r").contains("“also” needs a cargo")
  expect screen_after("tea sugar cheese\r").contains("Cut 1 word.")
  expect screen_after("all\r").contains("can't sail until")
}

test "an unknown word is objected to before the length is" {
  var player = player_in_level(1, "tea sugar cheese wool xyzzy")
  screen = player.press("\r")
  expect screen.contains("■■ 5 of 2 words")
  expect last_line(screen) == "“xyzzy” isn't in the word list."
  expect last_line(player.press("{backspace.repeat(6)}\r"))
    == "The printer won't set it. Cut 2 words."
}

test "any kind of space parts two words" {
  var player = player_in_level(1)
  screen = type_or_paste(edit player, "food{each(spaces)}silk")
  expect screen.contains("2 of 2 words") and screen.contains("Pay for food or silk.")
  expect player.press(season).contains("Watertight")
}

test "Tab finishes the word after any kind of space" {
  space = each(spaces)
  var player = player_in_level(1)
  _ = type_or_paste(edit player, "food{space}sil")
  _ = player.press("\t")
  expect player.wording() == "food{space}silk "
  expect player.press(season).contains("Watertight")
}

test "any kind of line break parts two words" {
  var player = player_in_level(1)
  screen = player.paste("food{each(rare_line_breaks)}silk")
  expect screen.contains("2 of 2 words") and screen.contains("Pay for food or silk.")
  expect player.press(season).contains("Watertight")
}

test "hints and Tab see the words on each side of any kind of line break" {
  line_break = each(rare_line_breaks)
  var hinted = player_in_level(1), tabbed = player_in_level(1)
  _ = (hinted.paste("food{line_break}wool"), tabbed.paste("food{line_break}sil"))
  expect hinted.hint_after("!!") == "cargo? silk"
  _ = tabbed.press("\t")
  expect tabbed.wording() == "food{line_break}silk "
}

test "Ctrl-K and Ctrl-L are still keys, and not line breaks" {
  expect player_in_level(1, "foodsilk{left.repeat(4)}{control_k}{control_l}").wording() == "food"
}

test "no kind of space saves a word, or costs one" {
  var three = player_in_level(1), blank = player_in_level(1)
  expect type_or_paste(edit three, "food\u{202F}silk\u{3000}tea").contains("3 of 2 words")
  expect three.press("\r").contains("Cut 1 word.")
  expect type_or_paste(edit blank, "\u{A0}").contains("0 of 2 words")
}

test "a dash or a zero-width space makes one unknown word of two" {
  var player = player_in_level(1)
  expect type_or_paste(edit player, each("food-silk", "food\u{200B}silk")).contains("1 of 2 words")
  expect player.press("\r").contains("isn't in the word list.")
}

test "an unknown word is shown with a code for each character that isn't printable ASCII" {
  (wording, shown) = each(
    ("food\u{200B} silk", "food<U+200B>"),
    ("\u{FEFF}food silk", "<U+FEFF>food"),
    ("food\u{200B}silk", "food<U+200B>silk"),
    ("fo\u{43E}d", "fo<U+043E>d"),
    ("tea\u{1F375}", "tea<U+1F375>"),
    ("Food-silk", "Food-silk"),
    ("~\x7f!\x01", "~<U+007F>!<U+0001>"),
  )

  expect objection_to(wording) == "“{shown}” isn't in the word list."
}

// These fit the line, even as codes.
type FewChars = List<Char> where 1 <= it.size <= 5

test "whatever an unknown word holds, she can tell just what from the message" (chars: FewChars) {
  set_time_limit(120s)
  typed = Policy(chars.map(char => "{char}").join(""))
  some(:unknown_word(at)) = typed.flaw() else return
  (quoted, _) = objection_to(typed.text).cut_text("” isn't in the word list.")
  shown = quoted.trim_prefix("“")
  expect shown.chars.all(char => char is ' '..='~') and read_back(shown) == typed.typed_word(at)
}

test "a long objection is cut at the edge of the screen" {
  expect objection_to("é".repeat(200)) == "“{"<U+00E9>".repeat(9)}<U+0…"
}
