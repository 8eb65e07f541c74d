// The state of the whole program: a desk for each level, and which screen is showing.
import random
import ./campaign
import ./desk { Desk }
import ./game { Game }

pub type Screen = menu | desk | victory

pub type App {
  pub desks: List<Desk>,
  // The desk that's open, or selected in the menu.
  pub current: Size = 0,
  pub readonly screen: Screen = :menu,
}

pub fn App.new(seed: Int) -> App {
  var rng = random.new(seed)
  App { desks: campaign.levels.map(level => Desk(Game(level, rng.below(Int.max_value())))) }
}

pub fn App.open_menu(edit self) { @screen = :menu }

pub fn App.open_level(edit self) {
  @screen = if @desks[@current].game.is_won { :victory } else { :desk }
}

pub fn App.sail(edit self) {
  _ = @desks[@current].sail()
  @open_level()
}

// Opens the next level that hasn't been won, or the menu if there's none after this one.
pub fn App.move_on(edit self) {
  skipped = @desks[@current..].find_where(desk => not desk.game.is_won) else return @open_menu()
  @current += skipped
  @open_level()
}
