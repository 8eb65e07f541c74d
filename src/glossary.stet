// The list of words that a policy may use.
import extra/term_ui as ui
import extra/tui { Run }
import ./ink { faint, run, strong, term_run }
import ./words { Group, Kind, Term }

const width = 26

const group_width = 8
const members: List<List<Term>> = Group.all.map(group => group.members())

pub fn show() {
  ui.column(width: :fixed(width), () => {
    section("CARGOES", :cargo)
    section("CAUSES", :cause)
    section("PACKING", :packing)
    ui.label("all  also  except  unless", style: strong)
  })
}

fn section(title: Str, kind: Kind) {
  ink.rule([run(title, faint)])
  for group in Group.all {
    if group.kind == kind { ui.styled_text(group_line(group), wraps: false) }
  }
}

fn group_line(group: Group) -> List<Run> {
  var line: List<Run> = [
    term_run(:group(group)),
    run(" ".repeat(group_width - 1 - group.name.size)),
  ]
  for member in members[Int(group)] { line += [run(" "), term_run(member)] }
  line
}
