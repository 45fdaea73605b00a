import test_tabs { css, open_tab }

with test_tabs

test "at launch, all six are due a haircut and have something to tell" {
  tab = open_tab("/")
  expect tab.texts(css(".client .name")) == ["Marit", "Dov", "Yuna", "Tavi", "Noor", "Kit"]
  expect tab.texts(css(".client .state")) == List.filled(6, "Has something to tell you")
  expect tab.count(css(".client .lit")) == 18
}
