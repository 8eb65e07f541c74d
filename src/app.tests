import ./campaign { levels }
import ./helpers { loose_intention, loose_level, shorter_winner }
import ./saved { SavedGame, SavedRecord }

fn App.open(edit self, at: Size) {
  @open_menu()
  @select_level(at)
  @open_level()
}

fn App.write(edit self, wording: Str) {
  _ = @edit_wording(:key(:char('u'), :ctrl))
  _ = @edit_wording(:paste(wording))
}

// Sails a season under this wording, and goes ashore.
fn App.play(edit self, wording: Str) {
  @write(wording)
  @sail()
  @open_level()
}

type Move = open(u8) | open_newest | write(Text) | hint | guess | win | replay | move_on

fn App.make(edit self, move: Move) {
  game = @desk().game.saved()
  match move {
    :open(choice) => @open(choice % @desks.size)
    :open_newest => @open(@desks.size - 1)
    :write(text) => @write(text)
    :hint => if not game.is_won { @take_hint() }
    :guess => if not game.is_won { @play(game.first_impression) }
    :win => if not game.is_won { @play(game.intention) }
    :replay => @replay()
    :move_on => @move_on()
  }
}

type Moves = List<Move> where it.size <= 30

test "whatever she has done, her career is restored as it was" (moves: Moves, seed: Int) {
  set_time_limit(120s)
  var app = App(levels(), seed)
  for move in moves {
    app.make(move)
    restored = App.restored(app.saved(), seed) else panic("a fair save was refused")
    expect restored.saved() == app.saved() and restored.current == app.current
    for at, desk in restored.desks {
      expect desk.editor.text() == app.desks[at].editor.text()
      expect desk.record == app.desks[at].record
      expect desk.game.glimpses() == app.desks[at].game.glimpses()
    }
  }
}

test "every level is restored after all of its hints, a season, its win and a replay" (seed: Int) {
  set_time_limit(120s)
  var app = App(levels(), seed)
  for at in 0..=levels().size {
    app.open(at)
    for move in List.filled(10, Move.hint) + [Move.guess, :win, :replay, :guess, :win] {
      app.make(move)
      expect Desk.restored(app.desk().saved(), seed)?.saved() == app.desk().saved()
    }
  }
}

test "moving through the list doesn't change the level that's chosen next time" {
  var app = App(levels(), 1)
  app.open(5)
  app.open_menu()
  app.select_level(7)
  expect App.restored(app.saved(), 1)?.current == 5
}

// Level 1 is won in two seasons, level 2 is in its second, level 3 is being replayed, and the first
// commission is won.
fn fair_career() -> SavedCareer {
  var app = App(levels(), 1)
  for move in [Move.guess, :win, :move_on, :guess, :open(2), :win, :replay, :open_newest, :win] {
    app.make(move)
  }

  app.saved()
}

type Forgery =
  | wrong_mark
  | other_intention
  | unreadable_intention
  | unreadable_first_impression
  | small_allowance
  | large_allowance
  | repeated_loss
  | no_losses
  | lopsided_opening
  | season_taken_back
  | seasons_without_claims
  | negative_seasons
  | endless_seasons
  | extra_hint
  | extra_hint_in_an_old_save
  | hint_without_a_blank
  | blank_without_a_hint
  | blank_filled_twice
  | joiner_filled
  | no_such_blank
  | win_without_a_season
  | win_without_a_record
  | wrong_winner
  | overlong_winner
  | wrong_record
  | overlong_record
  | record_without_a_season
  | record_with_an_extra_hint
  | no_levels
  | newest_commission_lost
  | commission_not_earned
  | no_commissions
  | no_such_level_opened

fn SavedGame.set_hints(edit self, hints: Size, take filled: List<Size>?) {
  @hints = hints
  @filled = filled
}

fn forge(edit career: SavedCareer, forgery: Forgery) {
  edit desks = career.desks
  match forgery {
    :wrong_mark => desks[1].game.cases[8].mark = :refuse
    :other_intention => desks[1].game.intention = "cloth water rats"
    :unreadable_intention => desks[1].game.intention = "cloth water damp"
    :unreadable_first_impression => desks[1].game.first_impression = "damp"
    :small_allowance => desks[1].game.allowance = 2
    :large_allowance => desks[1].game.allowance = 1 << 50
    :repeated_loss => desks[1].game.cases[9] = desks[1].game.cases[8]
    :no_losses => desks[3].game.cases = []
    :lopsided_opening => desks[1].game.cases.swap(7, 8)
    :season_taken_back => desks[1].game.seasons = 0
    :seasons_without_claims => desks[1].game.seasons = 4
    :negative_seasons => desks[0].game.seasons = Int.min_value()
    :endless_seasons => desks[1].game.seasons = Int.max_value()
    :extra_hint => desks[1].game.set_hints(5, [0, 1, 2, 3])
    :extra_hint_in_an_old_save => desks[1].game.set_hints(5, none)
    :hint_without_a_blank => desks[1].game.set_hints(3, [0])
    :blank_without_a_hint => desks[1].game.set_hints(each(0, 1), [0])
    :blank_filled_twice => desks[1].game.set_hints(3, [0, 0])
    :joiner_filled => desks[5].game.set_hints(2, [1])
    :no_such_blank => desks[1].game.set_hints(2, [3])
    :win_without_a_season => desks[12].game.seasons = 0
    :win_without_a_record => desks[0].record = none
    :wrong_winner => desks[0].wording = "food wool"
    :overlong_winner => desks[0].wording = "food also silk"
    :wrong_record => desks[2].record = SavedRecord { seasons: 1, hints: 0, shortest: "all" }
    :overlong_record => desks[2].record = SavedRecord {
      seasons: 1,
      hints: 0,
      shortest: "food cloth also neglect theft",
    }
    :record_without_a_season => desks[0].record = SavedRecord {
      seasons: 0,
      hints: 0,
      shortest: "food silk",
    }
    :record_with_an_extra_hint => desks[0].record = SavedRecord {
      seasons: 2,
      hints: 4,
      shortest: "food silk",
    }
    :no_levels => desks.clear()
    :newest_commission_lost => desks.truncate(13)
    :commission_not_earned => desks.push(copy desks[13])
    :no_commissions => career.campaign_size = 14
    :no_such_level_opened => career.last_opened = 14
  }
}

test "a career that breaks a rule of the game isn't restored" {
  var career = fair_career()
  expect App.restored(career, 1) is not none
  forge(edit career, each(Forgery.all))
  expect App.restored(career, 1) is none
}

test "a win that's shorter than the record isn't restored" {
  var app = App([loose_level()], 1)
  app.play(loose_intention)
  var career = app.saved()
  expect App.restored(career, 1) is not none
  career.desks[0].wording = shorter_winner
  expect App.restored(career, 1) is none
}
