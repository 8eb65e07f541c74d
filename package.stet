stet 55 sha384:26ddffcae810c9e652173bd82c143449b901fbec22662ef3d37be99e9c436ea6b13803723d2f2c6d0cbd96cded67af8a

// All that this program may access. If its code needs more, stet check says what to add.
limits src/main.stet
  may run nothing
  may edit $XDG_STATE_HOME/small-print, $HOME/.local/state/small-print
  only src/save_folder may use files
  // The claims in main don't see the calls that work out a constant, but these lines do.
  only src/game, src/evidence may use src/level.Level.intention, src/level.Level.first_impression
  only src/main may use src/campaign.levels
  // A second reader of a Hidden would get past the claims in main.
  nobody may use src/hidden.stet except src/hidden.Hidden.of, src/hidden.Hidden.open

// The scripts give the game a full path to save in, inside their own working folder.
limits test
  may run $PROGRAM *
  may edit .
  only test/driver, test/career may use files
