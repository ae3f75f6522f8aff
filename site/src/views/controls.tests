import test_tabs { css, open_tab }

with test_tabs

test "each dial sets its own condition of the bath" {
  tab = open_tab("/")
  tab.type("Warmth", "30")
  tab.type("Coiling", "5")
  expect tab.value("Warmth") == "30" and tab.value("Coiling") == "5"
  expect tab.texts(css(".dial b")) == ["30", "5"]
}

test "a new bath keeps the warmth, and has its own coiling" {
  tab = open_tab("/")
  tab.type("Warmth", "80")
  tab.type("Coiling", "40")
  tab.click("Loops")
  expect tab.value("Warmth") == "80" and tab.value("Coiling") == "90"
  expect tab.texts(css(".dial b")) == ["80", "90"]
}

test "a dial shows the very number that it's turned to, at its ends too" {
  tab = open_tab("/")
  for percent in ["0", "1", "29", "99", "100"] {
    for dial in ["Warmth", "Coiling"] { tab.type(dial, percent) }
    expect tab.texts(css(".dial b")) == [percent, percent]
  }
}
