import test_tabs { open_tab }
import ../helpers { on_shelf, row_figures, sheet_figures, start_portrait, typed }

with test_tabs

test "a portrait that's replaced is on the shelf after a reload, and opens as it was left" {
  tab = open_tab("/")
  tab.type("Word", "changes ")
  expect tab.is_visible("Row 15") and row_figures(tab) == ["97", "26", "32%"]
  other_title = start_portrait(tab)
  tab.reload()
  expect on_shelf(tab, parts: "h3, .size, dd") == ["The Lodger", "40 × 36", "0 of 5", "4%"]

  tab.click("Shelf")
  tab.click("Open The Lodger")
  expect tab.is_visible("Row 15") and row_figures(tab) == ["97", "26", "32%"]
  expect typed(tab, 15) == "  CHANGES" and sheet_figures(tab) == ["0 of 5", "4%"]
  expect on_shelf(tab) == [other_title]
}
