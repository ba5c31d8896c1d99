import test_tabs { BrowserTab, css, open_tab, role }

with test_tabs

fn is_inked(tab: BrowserTab, x: Int, y: Int) -> Bool {
  tab.attribute(css("[aria-label='Cell {x}, {y}'] rect"), "fill") == "rgb(32 78 160)"
}

test "dabs are shown, undone and redone" {
  tab = open_tab("/")
  tab.click("Cell 2, 1")
  tab.click("Cell 7, 7")
  expect is_inked(tab, 2, 1) and is_inked(tab, 7, 7) and not is_inked(tab, 1, 2)
  expect tab.texts(role(:status)) == ["Steps to undo: 2"]

  tab.click("Undo")
  expect is_inked(tab, 2, 1) and not is_inked(tab, 7, 7)
  tab.click("Redo")
  expect is_inked(tab, 7, 7)
}

test "restoring the mark is a step of its own" {
  tab = open_tab("/")
  for target in ["Cell 0, 0", "Mark", "Cell 1, 0", "Restore the mark"] { tab.click(target) }
  expect is_inked(tab, 0, 0) and not is_inked(tab, 1, 0) and tab.count(role(:alert)) == 0
  expect tab.texts(role(:status)) == ["Steps to undo: 3"]
}

test "another picture's mark is refused, even if both were made in the same way" {
  tab = open_tab("/")
  dabs = each(0..3)
  for x in 0..dabs { tab.click("Cell {x}, 0") }
  tab.click("Mark")
  tab.click("New picture")
  for x in 0..=dabs { tab.click("Cell {x}, 0") }
  tab.click("Restore the mark")
  expect tab.texts(role(:alert)) == ["The mark isn't in this picture's history."]
  expect is_inked(tab, dabs, 0)
}

test "a mark that was undone and replaced is refused, and the next command clears the message" {
  tab = open_tab("/")
  for target in ["Cell 1, 1", "Mark", "Undo", "Cell 2, 2", "Restore the mark"] { tab.click(target) }
  expect tab.texts(role(:alert)) == ["The mark isn't in this picture's history."]
  expect tab.texts(role(:status)) == ["Steps to undo: 1"]
  expect is_inked(tab, 2, 2) and not is_inked(tab, 1, 1)

  tab.click("Undo")
  expect tab.count(role(:alert)) == 0 and tab.texts(role(:status)) == ["Steps to undo: 0"]
  expect not is_inked(tab, 2, 2) and not is_inked(tab, 1, 1)
}
