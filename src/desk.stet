// The underwriter's desk: a game, the wording that she's drafting, the loss that she's looking at,
// and her record in this level.
import extra/tui { Editor }
import ./game { Case, Game, Objection, Outcome }
import ./policy { Policy }
import ./record { Record }
import ./saved { SavedDesk, SavedRecord }
import ./words { vocabulary }

// Each key rereads the whole wording, so with no limit a long paste would take minutes.
pub const max_wording_chars = 200

// What the desk shows in place of its line of keys.
pub type Notice = held_back(Objection) | refused_edit

pub type Desk {
  pub readonly game: Game,
  pub readonly editor: Editor,
  pub readonly policy: Policy,
  // A position in `sorted_cases`.
  pub readonly selected: Size = 0,
  pub readonly shows_chart: Bool = false,
  // The latest notice, until the wording changes or the fleet sails.
  pub readonly notice: Notice? = none,
  // None until the level is first won.
  pub readonly record: Record? = none,
}
  // The policy that's judged and that sails is the text in the editor, and nothing else.
  claim @policy.text == @editor.before_cursor + @editor.after_cursor
  // An objection that's on show is still true of the wording.
  claim if @notice is some(:held_back(objection)) { @game.objection(@policy) == objection }
  // The wording that's shown after a win is one that wins.
  claim if @game.is_won { @game.is_won_by(@policy) }
  // A record's wording really wins its level.
  claim if @record is some(record) { @game.is_won_by(record.shortest) }
  // No win is left out of the record.
  claim if @game.is_won {
    @record is some(record) and record.shortest.word_count() <= @policy.word_count()
  }
  // No edit lengthens a wording past 200 characters, though one from an old save may be longer.
  claim every method {
    @policy.text.char_count() <= max(200, (old self).policy.text.char_count())
  }
  claim every method { @carries_on(old self) }
  claim every method except [replay] { @game.carries_on(old @game) }

// It's the same level, the record is no worse, and only a game that was won has been cleared.
pub spec fn Desk.carries_on(self, earlier: Desk) -> Bool {
  @game.has_level_of(earlier.game)
    and (@game.carries_on(earlier.game) or earlier.game.is_won)
    and (earlier.record is not some(had) or (@record is some(has) and has.is_no_worse_than(had)))
}

pub fn Desk.new(take game: Game) -> Desk {
  proved require not game.is_won

  Desk { game, editor: Editor([]), policy: Policy("") }
}

pub fn Desk.has_been_won(self) -> Bool { @record is not none }

// Losses to pay come first, and like stays beside like, so that patterns stand out.
pub fn Desk.sorted_cases(self) -> List<Case> {
  @game.cases.sorted_by(case => {
    (Int(case.mark), Int(case.loss.cargo), Int(case.loss.cause), Int(case.loss.packing))
  })
}

pub fn Desk.selected_case(self) -> Case? { @sorted_cases().get(@selected) }

pub fn Desk.select_case(edit self, at: Size) { @selected = at }

pub fn Desk.toggle_chart(edit self) { @shows_chart = not @shows_chart }

// Returns false if the event isn't one that edits a line, or if the level is won.
pub fn Desk.edit_wording(edit self, event: tui.Event) -> Bool {
  if @game.is_won { return false }
  var draft = copy @editor
  is_handled = draft.handle_event(event)
  @revise(draft)
  is_handled
}

// Takes an edited copy of the editor and reads the policy again, unless the edit lengthened the
// wording past the limit. It's a copy so that a refusal leaves the cursor and the undo steps alone.
fn Desk.revise(edit self, take draft: Editor) {
  proved require not @game.is_won

  text = draft.text()
  if text.char_count() > max(max_wording_chars, @policy.text.char_count()) {
    @notice = :refused_edit
    return
  }

  @editor = draft
  if text != @policy.text {
    @policy = Policy(text)
    @notice = none
  }
}

// Returns the position of the word that ends at the cursor.
pub fn Desk.word_at_cursor(self) -> Size? {
  @policy.tokens.find_where(token => token.end == @editor.before_cursor.size)
}

// Returns the letters that would finish the word at the cursor, if it isn't a word yet.
pub fn Desk.completion(self) -> Text? {
  position = try @word_at_cursor()
  if @policy.tokens[position].word is not none { return none }
  typed = @policy.typed_word(position).lower_ascii()
  word = try vocabulary.first_where(candidate => candidate.spelling().starts_with(typed))
  word.spelling()[typed.size..]
}

pub fn Desk.complete_word(edit self) {
  if @game.is_won { return }
  rest = @completion() else return
  var draft = copy @editor
  cursor = draft.before_cursor.size
  _ = draft.replace(cursor, cursor, if draft.after_cursor.is_empty() { "{rest} " } else { rest })
  draft.end_undo_step()
  @revise(draft)
}

pub fn Desk.take_hint(edit self) {
  claim @game.is_one_hint_on_from(old @game, @policy) and @policy == old @policy

  @game.take_hint(@policy)
}

// Afterward the first loss that the wording gets wrong is selected, if there is one.
pub fn Desk.sail(edit self) -> Outcome {
  // What's on the desk is what sails, and sailing doesn't change a letter of it.
  claim (result is :won) == @game.is_won_by(@policy)
  claim @game.is_won == (result is :won)
  claim identical(@editor, old @editor)

  // Only a win changes the record, and the first one sets it.
  claim if result is not :won { @record == old @record }
  claim if result is :won and old @record is none {
    @record == Record { seasons: @game.seasons, hints: @game.hints, shortest: @policy }
  }

  // A later win replaces the record's wording just if it's shorter.
  claim if result is :won and old @record is some(had) {
    is_shorter = @policy.word_count() < had.shortest.word_count()
    @record == Record { ..had, shortest: if is_shorter { @policy } else { had.shortest } }
  }

  outcome = @game.sail(@policy)
  if outcome is :won { @record = record_after_win(@record, @game, @policy) }
  @notice = if outcome is :held_back(objection) { Notice.held_back(objection) } else { none }
  if @sorted_cases().find_where(case => not case.is_settled_by(@policy)) is some(at) {
    @selected = at
  }

  outcome
}

fn record_after_win(record: Record?, game: Game, policy: Policy) -> Record {
  had = record else return Record { seasons: game.seasons, hints: game.hints, shortest: policy }
  if policy.word_count() < had.shortest.word_count() {
    Record { ..had, shortest: policy }
  } else {
    had
  }
}

// Clears the desk of all but the level and the record.
pub fn Desk.replay(edit self, seed: Int) {
  proved require @game.is_won
  claim @game.seasons == 0 and @game.hints == 0 and not @game.is_won and @policy.text == ""
  claim @record == old @record

  self = Desk { ..Desk(@game.replayed(seed)), record: @record }
}

// The save has the game, the wording as it was typed, and the record.
pub spec fn Desk.is_saved_as(self, saved: SavedDesk) -> Bool {
  @game.is_saved_as(saved.game)
    and saved.wording == @policy.text
    and match (@record, saved.record) {
      (some(record), some(kept)) => kept.seasons == record.seasons
        and kept.hints == record.hints
        and kept.shortest == record.shortest.text
      (none, none) => true
      else => false
    }
}

pub fn Desk.saved(self) -> SavedDesk {
  claim @is_saved_as(result)

  record = @record.map(record => {
    SavedRecord { seasons: record.seasons, hints: record.hints, shortest: record.shortest.text }
  })

  SavedDesk { game: @game.saved(), wording: @policy.text, record }
}

// Returns none if play couldn't have led to this desk.
pub fn Desk.restored(saved: SavedDesk, seed: Int) -> Desk? {
  claim if result is some(desk) { desk.is_saved_as(saved) }

  game = try Game.restored(saved.game, seed)
  policy = Policy(saved.wording)
  record: Record? = if saved.record is some(kept) { try restored_record(kept, game) } else { none }
  if game.is_won {
    best = (try record).shortest.word_count()
    if not game.would_be_won_by(policy) or policy.word_count() < best { return none }
  }

  Desk { game, editor: Editor.with_text(saved.wording, []), policy, record }
}

fn restored_record(saved: SavedRecord, game: Game) -> Record? {
  shortest = Policy(saved.shortest)
  if saved.seasons < 1 or saved.hints > game.max_hints() { return none }
  if not game.would_be_won_by(shortest) { return none }
  Record { seasons: saved.seasons, hints: saved.hints, shortest }
}
