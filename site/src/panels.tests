import test_tabs { css }
import ./driver { open_dialog, panels_and_builder, visit }

with test_tabs

test "every dialog has a Close that a finger can press, which does just what Escape does" {
  set_time_limit(120s)
  (width, height) = each((1280, 800), (390, 800), (640, 320))
  (by_key, by_finger) = (visit("/"), visit("/", browser: "phone"))
  for tab in [by_key, by_finger] { tab.resize(width, height) }

  for name in panels_and_builder() + ["Yard cleared"] {
    for tab in [by_key, by_finger] { open_dialog(tab, name) }

    by_key.press("escape")
    by_finger.tap("Close")
    expect by_finger.count(css("dialog")) == 0 and by_finger.screen() == by_key.screen()
  }
}
