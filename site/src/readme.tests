// Follows the example in README.md, from that file's own words.
import test_tabs { css }
import ./steps { begin, fetch, question, verdict }

const readme: Str = embed "../../README.md"

// What's between each `start` and the `end` that follows it.
fn between(start: Str, end: Str, text: Str) -> List<Text> {
  text.split_text(start).list()[1..].map(rest => copy rest.cut_text(end).0)
}

test "the example in README.md runs as it's shown" with test_tabs {
  example = between("## Getting a split\n", "\n## ", readme)[0]
  [pasted, downloaded] = between("```csv\n", "```", example) else panic("it shows two tables")
  tab = begin(pasted)
  for step in example.lines().filter(line => line.contains(". It asks “")) {
    expect [question(tab)] == between("“", "”", step)
    tab.click(between("ress **", "**", step)[0])
  }

  expect verdict(tab) == between("\n> ", "\n", example)
  expect tab.texts(css(".caution h3")) == between("warns that “", "”", example)
  expect fetch(tab, "Download the split").text().replace("\r\n", "\n") == downloaded
}
