// Works the page as a person would, and reads back what it has drawn.
import test_tabs { BrowserTab, css, open_tab, wait }
import ./rules/geometry { Point, Pose }

pub fn open_page() -> BrowserTab {
  tab = open_tab("/")
  tab.set_frame_rate(5)
  wait(400ms)
  tab
}

fn numbers_in(text: Str) -> List<F64> {
  var spaced = ""
  for c in text.bytes {
    spaced.push(if c is '0'..='9' | '.' | '-' { c } else { ' ' })
  }

  spaced.words().list().map(word => word.to_float() else panic("that isn't a number"))
}

fn attribute(tab: BrowserTab, selector: Str, name: Str) -> Text {
  tab.attribute(css(selector), name) else panic("an attribute is missing")
}

// This also checks that the element is only moved, turned and flipped.
pub fn pose_of(tab: BrowserTab, selector: Str) -> Pose {
  numbers = numbers_in(attribute(tab, selector, "transform"))
  expect numbers.size == 3 or numbers[3..] == [1.0, -1.0]
  Pose { at: Point(numbers[0], numbers[1]), degrees: numbers[2], is_flipped: numbers.size > 3 }
}
