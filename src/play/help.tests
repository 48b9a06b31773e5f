// The help page.
import ../app { App }
import ../help
import ./player { Player }

test "the game opens on its help, which ? brings back" {
  var player = Player.of(App(:tech))
  page = player.press()
  expect page.contains("Show this page") and not page.contains("…")
  expect player.press("a\r").contains("Soldier off") and player.app.plan().jobs.is_empty()
  expect player.press("?") == page
}

test "the help page explains v and the hollow star" {
  var player = Player()
  page = player.press("?")
  expect page.contains("v         Ask the wardrobe mistress") and page.contains("hollow star (☆)")
  expect page.lines()[23] == help.key_hints
}

test "the help page explains . and #, and still ends with its last key" {
  var player = Player()
  page = player.press("?")
  expect page.contains(".         Pin the selected card where it is (# in the deck), or unpin it.")
  expect page.lines()[22].ends_with("Show this page.")
}
