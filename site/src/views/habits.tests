import test_tabs { css, open_tab, role }
import ../helpers { write }

with test_tabs

// Something that's drawn in just one face.
const beard = "path[fill='#f4f1ea']"
const shroud = "path[fill='#f3f0fa']"
const shadow = "ellipse[fill='#2a2540']"

test "the seafarer and the phantom have their own faces, on their buttons and on their habits" {
  tab = open_tab("/")
  for (label, style, mark) in [
    ("A seafarer", seafarer_style, beard),
    ("A phantom", phantom_style, shroud),
  ] {
    expect tab.count(css("[aria-label='Write like {label}'] {mark}")) == 1
    for feature in Trait.all {
      tile = ".habit:has([aria-label='{feature.label}: {style.describe(feature)}'])"
      expect tab.count(css("{tile} .owner {mark}")) == 1
    }

    expect tab.count(css(".portrait {mark}")) == 6
  }

  expect tab.count(css(".desk {shadow}")) == 0
}

test "away from the desk, either of them has the tenant's face" {
  tab = open_tab("/")
  write(tab, [each("Write like A seafarer", "Write like A phantom")])
  expect tab.count(css(".delivery {shadow}")) == 5
  tab.click(role(:tab, "Neighbors"))

  // It's on their own card, by the standings of a cake and two pranks, and in the picture.
  expect [".dossier header", ".standing", ".ring"].map(it => tab.count(css("{it} {shadow}")))
    == [1, 3, 1]
  expect tab.count(css("[data-guise]")) == 0
}
