import test_tabs { BrowserTab, css }
import ../keeping/frozen { FrozenPages }
import ./helpers { add, begin }

with test_tabs, FrozenPages = helpers.NoneFrozen {}

const roof_picture = "article[data-program=roof] .picture"

// On a desk and on a phone, each label differs from the others, is clear of them, and isn't cut
// off.
fn check_labels(tab: BrowserTab, count: Int) {
  labels = css("{roof_picture} .someone text")
  expect Set.of(tab.texts(labels)).size == count
  for width in [1280, 360] {
    tab.resize(width, 800)
    frame = tab.bounding_box(css(roof_picture))
    boxes = tab.bounding_boxes(labels)
    expect boxes.size == count
    for at, label in boxes {
      expect not boxes[..at].any(other => other.overlaps(label))
      expect frame.x <= label.x and label.x + label.width <= frame.x + frame.width
      expect label.y + label.height <= frame.y + frame.height
    }
  }
}

test "two names that start alike are told apart, so she can see which is counted" {
  set_time_limit(2m)
  tab = begin()
  add(tab, "Mohammed A", "Other relative")
  add(tab, "Mohammed B", "Housemate or friend")
  tab.click("Results")
  expect tab.texts(css("{roof_picture} .counted")) == ["You", "Mohammed A"]
  expect tab.texts(css("{roof_picture} .someone:not(.counted)")) == ["Mohammed B"]
  check_labels(tab, 3)
}

test "no two labels are the same or overlap, however wide or alike the names are" {
  set_time_limit(3m)
  names: List<Text> = each(
    ["Mohammed", "Muhammad", "Mahmoud", "Emmanuel"],
    ["WWWWWWWW", "MMMMMMMM", "mmmmmmmw", "@%@%@%@%"],
    ["Alexander", "Alexandra", "Alexan…", "Alexandria"],
    ["Maria A Lopez", "Maria B Lopez", "Maria del Carmen Lopez", "Maria Guadalupe"],
    ["A", "B", "C", "D"].map(last => "{"W".repeat(23)}{last}"),
    ["A", "B", "C", "D"].map(last => "{"WW ".repeat(7)}{last}"),
    ["ЩЖЩЖЩЖЩЖ", "жщжщжщжщ", "Александра", "Александр"],
    ["欧阳欧阳欧阳欧阳", "😀😀😀😀😀😀😀😀", "عبد الرحمن", "عبد الرحيم"],
  )
  tab = begin()
  for at, name in names {
    add(tab, name, "Other relative", place: if at < 3 { "With you" } else { "Somewhere else" })
  }

  tab.click("Results")
  check_labels(tab, 5)
}

test "a long name is still cut short if that leaves no doubt" {
  tab = begin()
  for name in ["Christopher", "Alexander", "Alexandra"] { add(tab, name, "Other relative") }
  expect tab.texts(css(".someone")) == ["You", "Christ…", "Alexander", "Alexandra"]
}
