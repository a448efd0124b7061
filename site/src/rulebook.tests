import test_tabs { BrowserTab, open_tab, role }

with test_tabs

fn open_rules() -> BrowserTab {
  tab = open_tab("/")
  tab.click("Rules")
  tab
}

test "the rules open and close" {
  tab = open_rules()
  expect tab.has_text(role(:dialog), "The five true speeds always total 20.")
  tab.click("Close")
  expect tab.count(role(:dialog)) == 0
}

test "the rules give the larger raid, and say who's a miser" {
  tab = open_rules()
  expect tab.has_text(role(:dialog), "for 3, whatever the size of its pledge. The others raid 2")
  expect tab.has_text(role(:dialog), "After 2 nights in a row without helping")
}

test "the rules give the call, the forfeit and nerve" {
  tab = open_rules()
  expect tab.has_text(role(:dialog), "If you hold at least 2 cheese, you may call")
  expect tab.has_text(role(:dialog), "pays its caller 2, and a mistaken caller pays the accused 2.")
  expect tab.has_text(role(:dialog), "bells the cat takes 2 from the pantry besides its purse.")
}

test "the rules give the shout" {
  tab = open_rules()
  expect tab.has_text(
    role(:dialog),
    "worth 4 votes, for any candidate, and costs 1 cheese that you haven't pledged.",
  )
}

test "the rules say whom rivals won't back on the last candle" {
  tab = open_rules()
  expect tab.has_text(
    role(:dialog),
    "under a 25% chance, even itself. That's a speed of 2, or of 3 when the cat is 7 steps away.",
  )
}
