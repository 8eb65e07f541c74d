expect reading(Policy("")) == ""
expect reading(Policy("all")) == "Pay for anything."

expect reading(Policy("fire tea tins luxury crew loose"))
  == "Pay for tea or luxury goods lost to fire or the crew in tins or stowed loose."

expect reading(Policy("food except rats unless sealed also fire"))
  == "Pay for food. But refuse anything lost to rats, unless it's in sealed packing. "
    + "Also pay for anything lost to fire."

expect reading(Policy("cloth unless fire unless silk"))
  == "Pay for cloth, unless it's lost to fire, or it's silk."

expect reading(Policy("food unless ra except")) == "Pay for food."

expect story(Loss { cargo: :tea, cause: :storm, packing: :crates })
  == "Patience, tea in crates: a gale served it to the Bay of Biscay."

test "every story fits a line" {
  for each_loss in loss.all_losses() { expect story(each_loss).char_count() <= 78 }
}
