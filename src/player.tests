// Plays the screens without a terminal, for the tests of each subject.
import extra/term_ui as ui
import extra/tui
import ./app { App }
import ./campaign { levels }
import ./game { Case }
import ./keystrokes { down, season }
import ./level { Level }
import ./view
import ./voyage { Voyage }
import ./voyage_view
import ./words { Word }

pub data Player { app: App, session: ui.Session }

pub type Action =
  | word(Word)
  | text(Text)
  | paste(Text)
  | key(tui.Key, tui.Mods)
  | offered(u8)
  | sail_a_season
  | resize(Cells, Cells)
  | wait

pub type Cells = Int where 0 <= it <= 120

pub fn new_career(seed: Int = 1) -> App { App(levels(), seed) }

// A career whose only written level is this one.
pub fn career_of(level: Level, seed: Int = 1) -> App { App([level], seed) }

// A career whose first wording is from a save, and so may be from before there was a limit.
pub fn career_with_saved(wording: Str) -> App {
  var career = new_career().saved()
  career.desks[0].wording = wording
  App.restored(career, 1) else panic("it breaks no rule")
}

// Starts at the list of levels.
pub fn Player.new(take career: App = new_career(), size: (Int, Int) = (80, 24)) -> Player {
  Player { app: career, session: ui.Session.new(size, view.options.theme) }
}

// Opens a level, counting from 1, and presses the keys.
pub fn player_in_level(number: Int, keys: Str = "", take career: App = new_career()) -> Player {
  var player = Player(career)
  _ = player.press("{down.repeat(number - 1)}\r{keys}")
  player
}

// Returns the screen after these keys in the first level, whose intention is "food silk".
pub fn screen_after(keys: Str) -> Text {
  var player = player_in_level(1, keys)
  player.look().text()
}

pub fn Player.look(edit self) -> tui.Frame {
  @session.render((edit provider) => with ui.View = edit provider { view.show(edit @app) })
}

pub fn Player.act(edit self, action: Action) {
  match action {
    :word(word) => @session.send_keys("{word.spelling()} ")
    :text(text) => @session.send_keys(text)
    :paste(text) => @session.send_event(:paste(text))
    :key(key, mods) => @session.send_event(:key(key, mods))
    :offered(choice) => {
      events = @session.active_events()
      if not events.is_empty() { @session.send_event(events[choice % events.size]) }
    }
    :sail_a_season => @session.send_keys(season)
    :resize(columns, rows) => @session.resize((columns, rows))
    :wait => @session.advance(1s)
  }

  _ = @look()
}

// This and the next two return the screen afterward.
pub fn Player.press(edit self, keys: Str) -> Text {
  @session.send_keys(keys)
  @look().text()
}

pub fn Player.paste(edit self, text: Str) -> Text {
  @act(:paste(text))
  @look().text()
}

// Lets the voyage go on for this many of its steps.
pub fn Player.watch(edit self, steps: Int) -> Text {
  for _ in 0..steps {
    @session.advance(view.voyage_step_time)
    _ = @look()
  }

  @look().text()
}

// Returns the line of hints after these keys.
pub fn Player.hint_after(edit self, keys: Str) -> Text {
  @press(keys).lines()[1].trim().trim_prefix("Hint: ")
}

pub fn Player.wording(self) -> Str { @app.desk().policy.text }

// Returns the screen at the end of a voyage that brought just this case to the open desk.
pub fn Player.voyage_with(self, case: Case) -> Text {
  var voyage = Voyage.with_claims([case]), session = ui.Session.new((80, 24))
  voyage.finish()
  frame = session.render((edit provider) => with ui.View = edit provider {
    voyage_view.show(voyage, @app.desk())
  })

  frame.text()
}

pub fn on_one_line(screen: Str) -> Text { screen.words().list().join(" ") }

pub fn last_line(screen: Str) -> Text { screen.lines()[23].trim() }

// Returns the row of the list of levels that has this title.
pub fn row_of(screen: Str, title: Str) -> Text {
  on_one_line(screen.lines().first_where(line => line.contains(title)) else panic("it has no row"))
}
