import test_tabs { css, open_tab }

with test_tabs

test "the sample opens with its first faults in order, and none of their followers" {
  tab = open_tab("/")
  expect tab.texts(css(".queue .entry strong"))
    == ["Uses 86 of 89 sts", "Says 87 sts but makes 89", "Says 52 sts but makes 50", "Unchecked"]
  expect tab.texts(css(".queue .size-tag")) == ["L", "XL", "M", "?"]
  expect tab.texts(css(".queue .consequence"))
    == ["6 errors follow from it", "1 error follows from it", "3 lines depend on it"]
}

test "a query explains its arithmetic, and lists what follows from it" {
  tab = open_tab("/")
  expect tab.texts(css(".explanation")) == [
    "There are 89 sts on the needle. That leaves 87 for a repeat of 4, which goes 21 times with 3 over.",
  ]
  tab.click("Back, Armholes, Line 16, size XL")
  expect tab.texts(css(".explanation"))
    == ["It starts with 101 sts and ends with 89, but the printed total is 87."]
  expect tab.texts(css("blockquote b")) == ["6", "87"]
  expect tab.texts(css(".followers strong")) == ["Uses 87 of 89 sts"]
}

test "an unread row shows the words that stopped it, and the lines that depend on it" {
  tab = open_tab("/")
  tab.click("Collar, Rnd 2")
  expect tab.texts(css("blockquote mark")) == ["C4F"]
  expect tab.texts(css(".followers .line-number")) == ["34", "35", "36"]
}
