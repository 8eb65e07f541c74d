// The underwriter's desk: a game, the wording that she's drafting, and the loss that she's looking
// at.
import extra/tui { Editor }
import ./game { Case, Game, Objection, Outcome }
import ./policy { Policy }
import ./words { vocabulary }

pub type Desk {
  pub readonly game: Game,
  pub readonly editor: Editor,
  // This is always the editor's text, read as a policy.
  pub readonly policy: Policy,
  // A position in `sorted_cases`.
  pub selected: Size = 0,
  pub shows_chart: Bool = false,
  // Why the fleet was last held back, until the wording changes.
  pub readonly objection: Objection? = none,
}

pub fn Desk.new(take game: Game) -> Desk { Desk { game, editor: Editor([]), policy: Policy("") } }

// Losses to pay come first, and like stays beside like, so that patterns stand out.
pub fn Desk.sorted_cases(self) -> List<Case> {
  @game.cases.sorted_by(case => {
    (Int(case.mark), Int(case.loss.cargo), Int(case.loss.cause), Int(case.loss.packing))
  })
}

pub fn Desk.selected_case(self) -> Case? { @sorted_cases().get(@selected) }

// Returns false if the event isn't one that edits a line.
pub fn Desk.edit_wording(edit self, event: tui.Event) -> Bool {
  is_handled = @editor.handle_event(event)
  @reread()
  is_handled
}

fn Desk.reread(edit self) {
  text = @editor.text()
  if text == @policy.text { return }
  @policy = Policy(text)
  @objection = none
}

// Returns the position of the word that ends at the cursor.
pub fn Desk.word_at_cursor(self) -> Size? {
  @policy.tokens.find_where(token => token.end == @editor.before_cursor.size)
}

// Returns the letters that would finish the word at the cursor, if it isn't a word yet.
pub fn Desk.completion(self) -> Text? {
  position = try @word_at_cursor()
  if @policy.tokens[position].word is not none { return none }
  typed = @policy.typed_word(position).lower_ascii()
  word = try vocabulary.first_where(candidate => candidate.spelling().starts_with(typed))
  word.spelling()[typed.size..]
}

pub fn Desk.complete_word(edit self) {
  rest = @completion() else return
  cursor = @editor.before_cursor.size
  _ = @editor.replace(
    cursor,
    cursor,
    if @editor.after_cursor.is_empty() { "{rest} " } else { rest },
  )
  @editor.end_undo_step()
  @reread()
}

pub fn Desk.take_hint(edit self) { @game.take_hint() }

// Afterward the first loss that the wording gets wrong is selected, if there is one.
pub fn Desk.sail(edit self) -> Outcome {
  outcome = @game.sail(@policy)
  @objection = if outcome is :held_back(objection) { objection } else { none }
  if @sorted_cases().find_where(case => not case.is_settled_by(@policy)) is some(at) {
    @selected = at
  }

  outcome
}
