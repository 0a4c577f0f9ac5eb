import test_tabs { css, open_tab, wait }
import ../testing/steps { move }

with test_tabs

test "a nurse takes the larva from its old chamber, and goes once it has arrived" {
  tab = open_tab("/")
  move(tab, "Bea in the Pantry", "Attic")
  expect tab.count(css(".nurse .grub")) == 1 and tab.count(css(".resident .grub")) == 2
  wait(2s)
  expect tab.count(css(".nurse")) == 0 and tab.count(css(".resident .grub")) == 3
}

test "an errand that's interrupted leaves no larva behind" {
  tab = open_tab("/?nest=9")
  move(tab, "Una in the Granary", "Nursery")
  (control, larvae) = each(("Undo", 6), ("Nest 1", 3))
  tab.click(control)
  expect tab.count(css(".nurse")) == 0 and tab.count(css(".resident .grub")) == larvae
}
