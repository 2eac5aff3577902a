import test_tabs { css }
import ../steps { begin }

test "the dots gather into groups as she answers" with test_tabs {
  tab = begin("site,device,y\na,1,0\na,2,1\nb,2,0\nb,3,1\nc,4,0\nc,5,1\nd,6,0")
  expect tab.texts(css(".progress h2")) == ["7 rows, none of them linked yet"]
  expect tab.count(css(".dot")) == 7 and tab.count(css(".halo")) == 0
  for step in ["To judge new cases", "Continue", "Yes, a new one"] { tab.click(step) }
  expect tab.texts(css(".progress h2")) == ["7 rows in 4 groups"] and tab.count(css(".halo")) == 3
  tab.click("Yes, a new one")
  expect tab.texts(css(".progress h2")) == ["7 rows in 3 groups"] and tab.count(css(".halo")) == 2
  expect tab.has_text(css(".progress p"), "The largest has 4 rows, or 57% of the table.")
}
