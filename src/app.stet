// The state of the whole program: a desk for each level, and which screen is showing.
import random { Rng }
import extra/tui
import ./desk { Desk }
import ./game { Game }
import ./level { Level }
import ./market
import ./saved { SavedCareer }
import ./voyage { Voyage }

pub type Screen = menu | desk | rules | at_sea(Voyage) | victory

// How the career compares with its save.
pub type SaveState =
  | saved
  | typing  // Only a wording has changed, and that can wait.
  | due     // It has to be saved before she sees another frame.
  | failed  // The last save failed.

pub type App {
  // The campaign comes first, and then the commissions. Winning the last one adds another.
  pub readonly desks: List<Desk>,
  // The desk that's open, or selected in the menu.
  pub readonly current: Size = 0,
  pub readonly screen: Screen = :menu,
  // The desk that will be selected in the next run.
  pub readonly last_opened: Size = 0,
  pub readonly save_state: SaveState = :saved,
  campaign_size: Size,
  rng: Rng,
}
  claim @current < @desks.size and @last_opened < @desks.size
  // There's always another level to play.
  claim not @desks[@desks.size - 1].has_been_won()
  // The screen that shows the firm's wording is only for a level that's won.
  claim if @screen is :victory { @desks[@current].game.is_won }
  // What the firm is said to think of a loss at sea is what it intends.
  claim if @screen is :at_sea(voyage) {
    every case in voyage.incidents { case.mark == @desks[@current].game.intends(case.loss) }
  }
  claim every method { @carries_on(old self) }
  // Nothing but a replay clears a desk, even one that's won.
  claim every method except [replay] { @keeps_games_of(old self) }
  claim every method except [note_save] { @notes_changes_since(old self) }

// Every level keeps its place, its intention and its record, and its marks until it's won.
pub spec fn App.carries_on(self, earlier: App) -> Bool {
  earlier.desks.size <= @desks.size
    and every at, desk in earlier.desks { @desks[at].carries_on(desk) }
}

pub spec fn App.keeps_games_of(self, earlier: App) -> Bool {
  earlier.desks.size <= @desks.size
    and every at, desk in earlier.desks { @desks[at].game.carries_on(desk.game) }
}

// Only what can wait has changed, which is the wordings and all that isn't saved.
pub spec fn App.has_progress_of(self, earlier: App) -> Bool {
  @desks.size == earlier.desks.size
    and @last_opened == earlier.last_opened
    and every at, desk in earlier.desks {
      identical(@desks[at].game, desk.game) and @desks[at].record == desk.record
    }
}

// No change goes unnoted, and none that was noted has been forgotten.
pub spec fn App.notes_changes_since(self, earlier: App) -> Bool {
  match @save_state {
    :due => true
    :typing => earlier.save_state is :saved | :typing and @has_progress_of(earlier)
    :failed => earlier.save_state is :failed and @has_progress_of(earlier)
    :saved => earlier.save_state is :saved
      and @has_progress_of(earlier)
      and every at, desk in earlier.desks { @desks[at].policy.text == desk.policy.text }
  }
}

pub fn App.new(campaign: [Level], seed: Int) -> App {
  var rng = random.new(seed)
  var desks = campaign.map(level => open_desk(level, edit rng))
  add_commission(edit desks, campaign.size, edit rng)
  App { desks, campaign_size: campaign.size, rng }
}

fn open_desk(take level: Level, edit rng: Rng) -> Desk {
  Desk(Game(level, rng.below(Int.max_value())))
}

fn add_commission(edit desks: List<Desk>, campaign_size: Size, edit rng: Rng) {
  level = market.commission(desks.size - campaign_size + 1, edit rng)
  desks.push(open_desk(level, edit rng))
}

pub fn App.desk(self) -> read Desk { @desks[@current] }

// The screens work on a desk only through these, since code that could edit one could replace it.
pub fn App.edit_wording(edit self, event: tui.Event) -> Bool {
  @note_typing()
  @desks[@current].edit_wording(event)
}

pub fn App.complete_word(edit self) {
  @note_typing()
  @desks[@current].complete_word()
}

fn App.note_typing(edit self) {
  if @save_state is :saved { @save_state = :typing }
}

pub fn App.take_hint(edit self) {
  // A hint goes by the wording on the open desk.
  claim @desk().game.is_one_hint_on_from((old self).desk().game, (old self).desk().policy)

  @save_state = :due
  @desks[@current].take_hint()
}

pub fn App.select_case(edit self, at: Size) { @desks[@current].select_case(at) }
pub fn App.toggle_chart(edit self) { @desks[@current].toggle_chart() }

// Only the menu can move the selection, since every other screen is about the level that's open.
pub fn App.select_level(edit self, at: Size) {
  require at < @desks.size

  if @screen is :menu { @current = at }
}

pub fn App.open_menu(edit self) { @leave_for(:menu) }

pub fn App.open_rules(edit self) { @leave_for(:rules) }

fn App.leave_for(edit self, take screen: Screen) {
  proved require screen is :menu | :rules

  if @screen is :desk { @save_state = :due }
  @screen = screen
}

pub fn App.open_level(edit self) {
  if @last_opened != @current { @save_state = :due }
  @last_opened = @current
  @screen = if @desks[@current].game.is_won { :victory } else { :desk }
}

pub fn App.sail(edit self) {
  // Enter wins just when the wording on the open desk is one that wins.
  claim @current == old @current and @desk().policy == (old self).desk().policy
  claim @desk().game.is_won == (old self).desk().game.is_won_by(@desk().policy)

  // The fleet stays in port at an objection. Otherwise it brings either a win or claims to show.
  claim if (old self).desk().game.objection(@desk().policy) is not none {
    identical(@desk().game, (old self).desk().game) and @screen == old @screen
  } else {
    @screen is :at_sea(voyage)
      and (@desk().game.is_won or voyage.incidents.size > 0)
      and every case in voyage.incidents {
        case.is_settled_by(@desk().policy) == @desk().game.is_won
      }
  }

  // The claims that she's shown at sea are just those that join her desk.
  claim if (old self).desk().game.objection(@desk().policy) is none and not @desk().game.is_won {
    @screen is :at_sea(voyage)
      and @desk().game.cases == (old self).desk().game.cases + voyage.incidents
  }

  // Only the first win of the last level adds a commission.
  claim @desks.size
    == old @desks.size + Int(@desk().game.is_won and @current == old @desks.size - 1)

  match @desks[@current].sail() {
    :held_back(_) => return
    :claims(claims) => @screen = :at_sea(Voyage.with_claims(claims))
    :won => {
      intention = @desks[@current].game.revealed_intention() else panic("the level was just won")
      @screen = :at_sea(Voyage.without_disputes(intention, edit @rng))
      if @current == @desks.size - 1 { add_commission(edit @desks, @campaign_size, edit @rng) }
    }
  }

  @save_state = :due
}

pub fn App.advance_voyage(edit self) {
  if edit @screen is :at_sea(voyage) { voyage.advance() }
}

// Skips to the end of the voyage, or goes ashore if it's already over.
pub fn App.hurry_voyage(edit self) {
  if edit @screen is :at_sea(voyage) and not voyage.is_over() { return voyage.finish() }
  @open_level()
}

// Starts the level again, if this is the screen of its win.
pub fn App.replay(edit self) {
  claim @desks.size == old @desks.size
  claim if old @screen is not :victory { identical(self, old self) }
  claim every at, desk in (old self).desks { at == old @current or identical(@desks[at], desk) }

  if @screen is not :victory { return }
  @desks[@current].replay(@rng.below(Int.max_value()))
  @screen = :desk
  @save_state = :due
}

// Opens the next level that has never been won.
pub fn App.move_on(edit self) {
  claim @current >= old @current and not @desk().has_been_won() and @screen is :desk
  claim every at in old @current..@current { @desks[at].has_been_won() }

  @screen = :desk  // The win's screen can't stay up while the selection moves.
  while @desks[@current].has_been_won() { @current += 1 }
  @open_level()
}

pub fn App.note_save(edit self, has_succeeded: Bool) {
  @save_state = if has_succeeded { :saved } else { :failed }
}

pub spec fn App.is_saved_as(self, saved: SavedCareer) -> Bool {
  saved.last_opened == @last_opened
    and saved.campaign_size == @campaign_size
    and saved.desks.size == @desks.size
    and every at, desk in @desks { desk.is_saved_as(saved.desks[at]) }
}

pub fn App.saved(self) -> SavedCareer {
  claim @is_saved_as(result)

  desks = @desks.map(desk => desk.saved())
  SavedCareer { desks, campaign_size: @campaign_size, last_opened: @last_opened }
}

// Returns none if play couldn't have led to this career.
pub fn App.restored(saved: SavedCareer, seed: Int) -> App? {
  claim if result is some(app) {
    app.is_saved_as(saved) and app.screen is :menu and app.current == saved.last_opened
  }

  var rng = random.new(seed), desks = List<Desk>()
  for desk in saved.desks {
    desks.push(try Desk.restored(desk, rng.below(Int.max_value())))
  }

  (campaign_size, last_opened) = (saved.campaign_size, saved.last_opened)
  if campaign_size >= desks.size or last_opened >= desks.size { return none }

  // Each commission came from winning the one before it.
  newest = desks.size - 1
  if desks[newest].has_been_won() { return none }
  if not desks[campaign_size..newest].all(desk => desk.has_been_won()) { return none }
  App { desks, current: last_opened, last_opened, campaign_size, rng }
}
