// Undo's pause, and its word on what it took back.
import test_tabs { open_tab, wait }
import ./thumb { borrow, restore, scores, undo }

with test_tabs

test "a thumb that bounces on Undo leaves the borrowing before the mistake" {
  tab = open_tab("/")
  restore(tab, ["Power", "Network", "Vault", "Backups"])
  borrow(tab, "Vault", "Key")
  restore(tab, ["Phones"])
  expect scores(tab) == ["5", "3"]
  undo(tab)
  wait(150ms)
  undo(tab)
  expect scores(tab) == ["4", "2"]
}
