// Reloading, and full storage. The other tests of saving are in tabs.tests, save_slot.tests and
// old_saves.tests.
import test_tabs { css, open_tab, wait }
import ./helpers { offer }
import ./playing { open_game }
import ./stories { said }

with test_tabs

test "a reload goes on with the same game" {
  tab = open_tab("/")
  tab.click("Take your seat")
  wait(5s)
  before = tab.screen()
  tab.reload()
  expect tab.screen() == before and not tab.is_visible("Take your seat")
}

test "reloading during a run doesn't change the dice or pay twice" {
  pledges = [offer(:pip, 6), offer(:sloe, 2), offer(:pip, 2), offer(:sloe, 3), :pass]
  tab = open_game(1, said([4; 5], pledges, [:pip; 5]))
  tab.click("Hand Pip the bell")
  for _ in 0..2 {
    tab.reload()
    wait(15s)
    expect tab.texts(css(".held")) == ["3", "14", "7", "8", "8"]
  }
}

test "the game can be played when nothing can be saved" {
  tab = open_tab("/")
  tab.set_storage_full(true)
  tab.click("Take your seat")
  wait(10s)
  expect tab.texts(css(".speaking h2")) == ["You"]
}
