import test_tabs { css }
import ../helpers { open_still }

test "each reader's tab has its wait and how much it fetches" with test_tabs {
  tab = open_still()

  // A chunk takes 217.1 ms and an index 20 ms. The readers fetch 48 chunks from 4 files, 11 from
  // 11, 12 from 8, 34 from 34 and 16 from 8.
  expect tab.texts(css(".reader-wait"))
    == ["≈ 10.5 s", "≈ 2.61 s", "≈ 2.77 s", "≈ 8.06 s", "≈ 3.63 s"]
  expect tab.texts(css(".reader-waste"))
    == ["3,650", "1,484", "2.25", "27,000", "3.74"].map(times => "Fetches {times}× its need")
}
