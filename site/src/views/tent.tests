import test_tabs
import ../helpers { open_game, text }

with test_tabs

test "with nothing asked, the seer has news, advice and the year's end to talk of" {
  set_time_limit(120s)
  tab = open_game()
  for (day, opening) in [
    ("29 Jan", "The bishop has ordered a vigil"),
    ("12 Feb", "Every good runs short"),
    ("26 Feb", "The navy wants ten thousand stockings"),
    ("12 Mar", "Blight in the onion fields!"),
    ("17 Dec", "One market to go."),
    ("31 Dec", "There. The whole year has loaded"),
  ] {
    while text(tab, "#date") != "{day} 1750" { tab.click("Next market") }
    expect text(tab, "#speech").starts_with(opening)
  }
}
