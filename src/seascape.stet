// The picture of a voyage: a ship crosses to port, past whatever befalls it.
import extra/tui { Color, Frame, Style }
import ./ink { faint, plain, strong }
import ./loss { Cause }
import ./voyage { Voyage, incident_step, length }

pub const height = 8

// Every picture stands on this row, which is the top of the sea.
const waterline = 6

const ship: List<Text> = [
  `     |>  |>`,
  `    )_) )_)`,
  `   )__))___)`,
  ` ____|___|___`,
  ` \ o  o  o  /`,
]

const port: List<Text> = [`    _^_ `, `  - |O| -`, `    | | `, `    |#| `, `   _| |_`, `__/_____\`]

const ship_width = 13
const port_width = 9

table picture(cause: Cause) -> List<Text> {
  :storm   => [`   .--.-.`, ` .(      ).`, `(__________)`, ` / / /_ / /`, `/ /   / / /`, ` / / ' / /`]
  :wreck   => [`    /\`, ` /\/  \  +`, `/  \   \/|\`]
  :fire    => [`     (`, `  )  )\  (`, ` (( ( ) ) )`, `  )\)(/(/(`, ` [_][_][_]`]
  :leak    => [`  . ' : ' .`, ` '   \|/   '`, `  \___|___/`]
  :rats    => [`   <:3 )~~`, `<:3 )~~`, `  <:3 )~~`]
  :mould   => [`  . o  .`, ` (_) .-. o`, `  | (___)`, ` _|___|___`]
  :pirates => [`  .-----.|`, `  | x_x ||`, `  '-----'|`, ` ________|__`, ` \ =  =  = /`]
  :crew    => [`   o    o`, `  /|[$]/|\`, `\__________/`]
}

table color(cause: Cause) -> Color {
  :storm or :wreck  => :usual
  :fire or :pirates => :red
  :leak             => :cyan
  :rats or :crew    => :magenta
  :mould            => :green
}

pub fn draw(edit frame: Frame, voyage: Voyage) {
  crossing = frame.columns - ship_width - port_width
  draw_sea(edit frame, voyage.step)
  draw_picture(edit frame, frame.columns - port_width, port, plain)
  for number, case in voyage.incidents_so_far() {
    cause = case.loss.cause
    column = ship_column(incident_step(number), crossing) + ship_width - 3
    draw_picture(edit frame, column, picture(cause), Style { color: color(cause) })
  }

  draw_picture(edit frame, ship_column(voyage.step, crossing), ship, Style {
    ..strong,
    color: :yellow,
  })
}

fn ship_column(step: Int, crossing: Int) -> Int { step * crossing / length }

const swell = "~~^~~~-~~~~^~-~"

fn draw_sea(edit frame: Frame, step: Size) {
  waves = swell.repeat(frame.columns / swell.size + 2)
  frame.put(-(step / 2 % swell.size), waterline, waves, Style { color: :blue, bold: true })
  frame.put(-((step / 4 + 7) % swell.size), waterline + 1, waves, Style { ..faint, color: :blue })
}

fn draw_picture(edit frame: Frame, column: Int, rows: [Text], style: Style) {
  for at, row in rows {
    inked = row.trim_start()
    frame.put(column + row.size - inked.size, waterline - rows.size + at, inked, style)
  }
}
