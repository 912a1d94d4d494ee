import sim { always }
import test_tabs { BrowserTab, becomes_true, css }
import ../helpers { behind, click_sky, on_screen, open_thin_rain, title }

with test_tabs

fn rows(tab: BrowserTab) -> List<Text> { tab.texts(css(".strands .name")) }
fn book_count(tab: BrowserTab) -> Text { tab.texts(css(".count")).join("") }

// After 60,000 rays its brightness is 0.126 by luck, and in the end it's 0.091.
test "an arc that's too faint isn't named by a lucky first reading" {
  set_time_limit(3m)
  tab = open_thin_rain(2)
  click_sky(tab, on_screen(behind, 178.15, 12.68))
  always(
    () => not rows(tab).has("Secondary rainbow"),
    () => {
      expect becomes_true(1s, () => title(tab) == "Too faint to name")
    },
  )
  expect book_count(tab) == "0/32"
}
