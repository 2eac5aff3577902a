import test_tabs { css }
import ../steps { begin, sites_table, split_new }

test "the dots gather into groups as she answers" with test_tabs {
  tab = begin("site,device,y\na,1,0\na,2,1\nb,2,0\nb,3,1\nc,4,0\nc,5,1\nd,6,0")
  expect tab.texts(css(".overview h2")) == ["7 rows, none of them linked"]
  expect tab.count(css(".dot")) == 7 and tab.count(css(".halo")) == 0
  for step in ["To judge new cases", "Continue", "Yes, a new one"] { tab.click(step) }
  expect tab.texts(css(".overview h2")) == ["7 rows in 4 groups"] and tab.count(css(".halo")) == 3
  tab.click("Yes, a new one")
  expect tab.texts(css(".overview h2")) == ["7 rows in 3 groups"] and tab.count(css(".halo")) == 2
  expect tab.has_text(css(".overview p"), "The largest has 4 rows, or 57% of the table.")
}

test "the totals and the dots show the split" with test_tabs {
  tab = split_new(sites_table([(8, 8), (2, 2), (4, 4), (2, 2), (4, 4)]))
  expect tab.texts(css(".totals dd strong")) == ["32 rows", "8 rows", "0 rows"]
  expect tab.count(css(".dot.train")) == 32 and tab.count(css(".dot.test")) == 8
  expect tab.count(css(".halo")) == 5 and tab.count(css(".halo.torn")) == 0
}

test "a random split is drawn with the groups that it tears" with test_tabs {
  tab = split_new(sites_table([(20, 20), (20, 20)]))
  tab.click("A random split")
  expect tab.texts(css(".tears h2")) == ["16 of 16 test rows would have a relative in training"]
  expect tab.count(css(".dot.test")) == 16 and tab.count(css(".halo.torn")) == 2
  tab.click("This split")
  expect tab.count(css(".dot.test")) == 40 and tab.count(css(".halo.torn")) == 0
}

test "a test row's dot is drawn in the test's tray" with test_tabs {
  tab = split_new(sites_table([(2, 2), (1, 0)]))
  test_tabs.wait(2s)
  (dot, tray) = (tab.bounding_box(css(".dot.test")), tab.bounding_box(css(".tray.test")))
  expect tray.x < dot.x and dot.x + dot.width < tray.x + tray.width
  expect tray.y < dot.y and dot.y + dot.height < tray.y + tray.height
}
