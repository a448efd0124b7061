import test_tabs { css, open_tab }

test "the page shows the five mice" with test_tabs {
  tab = open_tab("/")
  expect tab.texts(css("h2")) == ["Bramble", "Pip", "You", "Nettle", "Sloe"]
  expect tab.count(css(".portrait")) == 5
}
