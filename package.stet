stet 56 sha384:658c0ceddce032c2ec93ad0d6c2df790ca35b82e3f3ce2910de0543e517042ed50e513aa28f6096ac7d51be6bb79e9c1

// The sites that the page may load from or send to. It checks each address against this as it runs (stet doc NEEDS, Pages).
limits site
  may connect to self

  // Only the session starts a game, by itself or through Undo, so no view can run one of its own
  // ahead to see the prices.
  only site/src/session, site/src/undo may use site/src/save.Save.replay
  only site/src/session may use site/src/undo.latest_slip
  only site/src/undo may use site/src/save.after
  only site/src/save may use site/src/game.Game.new
  only site/src/game may use site/src/prophecy.Prophecy.new

ui site/
