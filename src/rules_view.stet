// The screen that explains how to play.
import extra/term_ui as ui
import ./ink { run, strong, word_run }
import ./policy { Policy }

const aim = "Word a policy that pays just the losses that the firm means to pay. Once it's inside "
  + "the allowance and right about every loss on your desk, press Enter to sail. The fleet comes "
  + "home with claims that it gets wrong, for as long as there are any."

const examples: List<(Text, Text)> = [
  ("tea silk", "Two of a kind: tea, and silk too."),
  ("cloth", "A group: silk, wool and cotton."),
  ("tea fire tins", "Different kinds: only tea that burnt in tins."),
  ("all except rats", "Everything but what the rats got."),
  ("tea fire also wool", "Burnt tea, and any wool at all."),
  ("tea except rats unless tins", "Tea, but after rats only if it was in tins."),
]

const small_print = "Each “except” or “also” overrules all that comes before it. An “unless” only "
  + "cancels the clause that it's in. Whatever isn't covered is refused. Every word counts toward "
  + "the allowance. The marks “,” “.” and “;” are free, and mean nothing."

const winning = "Any wording that decides every possible loss as the firm would is a winner."

pub fn show() {
  ui.column(padding: (1, 0), () => {
    ui.scroll("rules", () => ui.column(gap: 1, padding: (0, 1), () => {
      ui.text(aim)
      ui.column(() => for (wording, meaning) in examples { example(wording, meaning) })
      ui.text(small_print)
      ui.text(winning, style: strong)
    }))

    ink.key_line([("Enter", "back to your desk")])
  })
}

fn example(wording: Str, meaning: Str) {
  ui.row(() => {
    runs = Policy(wording).known_words().flat_map(word => [run(" "), word_run(word)])
    ui.styled_text(runs, width: :fixed(31))
    ui.text(meaning, width: :fill)
  })
}
