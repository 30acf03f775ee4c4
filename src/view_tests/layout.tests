// That each screen fits 80 by 24, and names its keys.
import ../crypts { stages }
import ./player { Player, after_keys, down, expect_to_fit, left, right, up }

test "every kind of screen fits 80 by 24, with a picture of the same height, and names its keys" {
  (keys, help) = each(
    ("", "Enter begin (or P)  ←→ look around  U take back  R restart  Q menu"),
    ("u", "Nothing to take back.  Enter begin (or P)  ←→ look around  R restart  Q menu"),
    ("\r", "←→ hop  A D paddle  ↓ stopper  S fill  ↑ cut  F hurry  W wait  U back  P pause"),
    (
      "\r{left}u",
      "Waiting won't help.  ←→ hop AD paddle ↓ pull S fill ↑ cut F hurry U back P pause",
    ),
    ("\rdu", "Paused.  Enter resume (or P)  ←→ look around  U take back  R restart  Q menu"),
    ("\r{right}{up}dddw", "S fill  ↑ cut  F hurry  W wait  U back  P pause"),
  )
  var player = Player(0)
  _ = player.press(keys)
  expect player.screen().help_row.ends_with(help)
  expect_to_fit(player.app)
}

test "the closing lines fit, and name their keys" {
  (keys, next) = each((down, "try again"), ("{right}{up}{left}", "go on"))
  var player = after_keys(0, [keys])
  player.paddle_out()
  expect player.screen().help_row == "Enter {next}  U take back  R restart  Q menu"
  expect_to_fit(player.app)
}

test "no briefing or menu is cut short at 80 by 24" {
  var player = Player(each(0..stages.size))
  expect not player.screen().contains("…") and not player.press("q").contains("…")
}

test "The Low Arch's briefing tells of S, and leaves the picture its height" {
  var player = Player(1)
  screen = player.screen()
  expect screen.gauge_row
    == "Light barrels ride too high for this arch. Press S to let a hand of water into"
  expect screen.message_row
    == "yours, and it plugs itself. The water holds still while the far chamber fills."
  expect_to_fit(player.app)
}
