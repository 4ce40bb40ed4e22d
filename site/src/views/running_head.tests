import test_tabs { css }
import ../helpers { open_with }
import ../rules/examples

with test_tabs

// test/printed_pages.py checks that it's on every page.
test "the running head is only on paper, and follows the name and the verdict" {
  tab = open_with(examples.firebird, each("card", "dye", "shopping"))
  head = css(".running-head")
  expect not tab.is_visible(head)
  tab.type("Design name", "Toucan")
  tab.set_printing(true)
  expect tab.texts(head) == ["Toucan Ready to make"]
  tab.store(:unsent, "workshop", `{"weight_limit": 4000}`)
  expect tab.texts(head) == ["Toucan Not ready"]
}
