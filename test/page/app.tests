import test_tabs { css, open_tab }

with test_tabs

fn lines_after(button: Str) -> List<Text> {
  tab = open_tab("/")
  tab.click(button)
  tab.texts(css("p"))
}

test "idle" { expect open_tab("/").texts(css("p")) == [] }

test "dabs" {
  expect lines_after("Make dabs") == [
    "15775 steps to undo",
    "(544, 19) has red 32 and green 78",
    "(544, 19) has red 0 and green 0",
    "(543, 19) has red 31 and green 78",
  ]
}

test "cells" {
  expect lines_after("Set cells") == ["(1023, 1023) has red 254 and green 7", "refused"]
}

test "pictures" {
  set_time_limit(120s)
  expect lines_after("Paint pictures") == ["15 steps to undo"]
}
