// The state of the whole program: a desk for each level, and which screen is showing.
import random { Rng }
import ./campaign
import ./desk { Desk }
import ./game { Game }
import ./market
import ./voyage { Voyage }

pub type Screen = menu | desk | rules | at_sea(Voyage) | victory

pub type App {
  // The campaign comes first, and then the commissions. Winning the last one adds another.
  pub desks: List<Desk>,
  // The desk that's open, or selected in the menu.
  pub current: Size = 0,
  pub readonly screen: Screen = :menu,
  rng: Rng,
}

pub fn App.new(seed: Int) -> App {
  var rng = random.new(seed)
  desks = campaign.levels.map(level => Desk(Game(level, rng.below(Int.max_value()))))
  var app = App { desks, rng }
  app.add_commission()
  app
}

fn App.add_commission(edit self) {
  level = market.commission(@desks.size - campaign.levels.size + 1, edit @rng)
  @desks.push(Desk(Game(level, @rng.below(Int.max_value()))))
}

pub fn App.open_menu(edit self) { @screen = :menu }

pub fn App.open_rules(edit self) { @screen = :rules }

pub fn App.open_level(edit self) {
  @screen = if @desks[@current].game.is_won { :victory } else { :desk }
}

pub fn App.sail(edit self) {
  match @desks[@current].sail() {
    :held_back(_) => {}
    :claims(claims) => @screen = :at_sea(Voyage.with_claims(claims))
    :won => {
      @screen = :at_sea(Voyage.without_disputes(@desks[@current].policy, edit @rng))
      if @current == @desks.size - 1 { @add_commission() }
    }
  }
}

pub fn App.advance_voyage(edit self) {
  if edit @screen is :at_sea(voyage) { voyage.advance() }
}

// Skips to the end of the voyage, or goes ashore if it's already over.
pub fn App.hurry_voyage(edit self) {
  if edit @screen is :at_sea(voyage) and not voyage.is_over() { return voyage.finish() }
  @open_level()
}

// Opens the next level that hasn't been won.
pub fn App.move_on(edit self) {
  while @desks[@current].game.is_won { @current += 1 }
  @open_level()
}
