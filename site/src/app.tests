import test_tabs { css, open_tab }
import ./thumb { restore, scores, undo }

with test_tabs

test "a system counts as really back only once all that it relies on is" {
  tab = open_tab("/")
  expect scores(tab) == ["0", "0"]
  restore(tab, ["Phones", "Power"])
  expect scores(tab) == ["2", "1"]
  expect tab.count(css(".score:first-child .lit")) == 2
  expect tab.count(css(".score:last-child .lit")) == 1
  expect tab.texts(css(".verdict"))[..4]
    == ["Really back", "Needs Power", "Needs nothing else", "Waiting for Network"]
  restore(tab, ["Network"])
  expect scores(tab) == ["3", "3"]
}

test "tapping restored twice counts once, and takes one undo" {
  tab = open_tab("/")
  restore(tab, ["Vault", "Vault"])
  expect scores(tab) == ["1", "1"]
  expect tab.attribute("Vault restored", "aria-pressed") == "true"
  undo(tab)
  expect scores(tab) == ["0", "0"]
  expect tab.attribute("Vault restored", "aria-pressed") == "false"
  expect tab.is_disabled(css(".undo"))
}

test "the drill and its undo outlast a reload" {
  tab = open_tab("/")
  restore(tab, ["Network", "Power"])
  tab.reload()
  expect scores(tab) == ["2", "2"]
  expect tab.texts(css(".undo small")) == ["Power restored"]
  undo(tab)
  expect scores(tab) == ["1", "0"]
}

test "two tabs keep one tally" {
  (first, second) = (open_tab("/"), open_tab("/"))
  restore(first, ["Power"])
  restore(second, ["Power", "Vault"])
  expect scores(first) == ["2", "2"]
  undo(first)
  expect scores(second) == ["1", "1"]
}
