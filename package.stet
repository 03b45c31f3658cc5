stet 55 sha384:26ddffcae810c9e652173bd82c143449b901fbec22662ef3d37be99e9c436ea6b13803723d2f2c6d0cbd96cded67af8a

// All that this program may access. If its code needs more, stet check says what to add.
limits src/main.stet
  may run nothing

  // The interface can't read the rumor by dealing the case again, and makes its moves through App.
  // The claims in src/main.stet say when it may make them.
  only src/game may use src/deal.deal
  only src/app may use src/game.Game.ask, src/game.Game.accuse, src/game.Game.hint
