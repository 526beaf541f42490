import test_tabs { css, open_tab }

with test_tabs

test "the help explains Hard, and shows the mark of a report that has more to tell" {
  tab = open_tab("/")
  tab.click("How to play")
  expect tab.has_text(css(".help"), "On Hard, no report gives a light away")
  expect tab.has_text(css(".help strong:has(svg)"), "Has more to tell")
}

test "the help explains setting a report aside, and lists its key" {
  tab = open_tab("/")
  tab.click("How to play")
  expect tab.has_text(css(".help"), "Set aside or the key s shrinks it to a name")
  tab.click(css("summary"))
  row = tab.texts(css(".help dt")).find("Set the report aside, or bring it back")
  expect row.map(at => tab.texts(css(".help dd"))[at]) == "S"
}
