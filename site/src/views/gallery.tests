import test_tabs { BrowserTab, css, open_tab }
import ../driver { open_page, open_paused, saved_sculpture, welded }
import ../rules/samples { three_plugs, welded_row }

with test_tabs

test "the label lists just what's in the sculpture" {
  tab = open_tab("/")
  pieces = welded(tab)
  tab.click("Unveil")
  expect tab.texts(css(".exhibit text"))[..2]
    == ["Untitled", "{pieces.size} pieces of river scrap, welded"]

  listed = tab.texts(css(".materials")).join(" · ").split_text(" · ").list()
  expect listed.sum(item => item.cut(' ').0.to_int() else 0) == pieces.size
  for piece in pieces {
    kind = piece.scrap.kind
    count = pieces.count(other => other.scrap.kind == kind)
    expect listed.has("{count} {if count == 1 { kind.noun } else { kind.plural }}")
  }
}

test "the picture has the title, and every piece in its place" {
  tab = open_tab("/")
  shapes = tab.count(css(".sculpture .object > g *"))
  pieces = welded(tab)
  tab.click("Unveil")
  expect tab.count(css(".exhibit .piece > g *")) == shapes
  tab.type("Title", "Fish & chips")
  tab.click("Download picture")
  [file] = tab.downloads() else panic("there should be one download")
  expect file.name == "Fish & chips.svg" and file.text().contains(">Fish &amp; chips<")
  expect file.text().starts_with(`<svg xmlns="http://www.w3.org/2000/svg"`)
  expect pieces.all(piece => file.text().contains(svg.transform(piece.pose)))
  expect driver.welds(tab).all(weld => file.text().contains("\"{svg.moved_to(weld)}\""))
}

fn download_titled(tab: BrowserTab, title: Str) -> Text {
  tab.type("Title", title)
  tab.click("Download picture")
  tab.downloads().last()?.text() else panic("nothing was downloaded")
}

test "a line break that's pasted from a slide doesn't spoil the picture" {
  tab = open_tab("/")
  tab.click("Unveil")
  expect download_titled(tab, "Old\u{b}Pike").contains(">Old Pike<")
}

test "a title is trimmed on the label and in the download's name, and a blank one is Untitled" {
  tab = open_paused([welded_row(three_plugs)])
  tab.click("Unveil")
  (typed, shown) = each(("   ", "Untitled"), ("  Pike ", "Pike"))
  picture = download_titled(tab, typed)
  expect tab.texts(css(".exhibit text"))[0] == shown and picture.contains(">{shown}<")
  expect tab.downloads().map(file => file.name) == ["{shown}.svg"]
}

test "a title keeps the first 36 letters that are typed" {
  tab = open_paused([welded_row(three_plugs)])
  tab.click("Unveil")
  letters = "abcdefghij".repeat(4)
  tab.type("Title", letters)
  expect tab.value("Title") == letters[..36] and saved_sculpture(tab).title == letters[..36]
}

fn is_title_on_plinth(tab: BrowserTab) -> Bool {
  title = tab.bounding_box(css(".exhibit text:first-child"))
  plinth = tab.bounding_box(css(".exhibit > rect:last-of-type"))
  plinth.x <= title.x and title.x + title.width <= plinth.x + plinth.width
}

test "a long title in wide letters stays on the plinth" {
  tab = open_tab("/")
  tab.click("Unveil")
  tab.type("Title", "MEOWWWWWWWWWWWWWWWWWWWWWWWWWWWWWWWWW")
  expect is_title_on_plinth(tab)
}

// This is the rule for Char in XML 1.0.
fn is_xml(c: Char) -> Bool {
  u32(c) is 0x9 | 0xa | 0xd | 0x20..=0xd7ff | 0xe000..=0xfffd | 0x10000..=0x10ffff
}

test "a title of any characters fits the plinth, and leaves the picture well formed" {
  set_time_limit(120s)
  tab = open_tab("/")
  tab.click("Unveil")
  codes =
    List.filled_by(160, code => u32(code)) + [0xd7ff, 0xe000, 0xfffd, 0xfffe, 0xffff, 0x10ffff]
  mixed = codes.chunks(24).map(chunk => chunk.filter_map(Char.of).map(c => "{c}").join(""))
  wide = ["W", "@", "—", "魚"].flat_map(letter => [24, 27, 36].map(count => letter.repeat(count)))
  for title in mixed + wide {
    for c in download_titled(tab, title).chars { expect is_xml(c) }
    expect is_title_on_plinth(tab)
  }
}

test "a title lasts until the wall is cleared" {
  tab = open_tab("/")
  tab.click("Unveil")
  tab.type("Title", "Pike")
  tab.reload()
  tab.press("u")
  expect tab.value("Title") == "Pike"
  tab.click("Back to the river")
  tab.click("Clear wall")
  tab.click("Scrap it")
  expect tab.stored(:local, "sculpture")?.contains("Pike") == false
}

test "there's nothing to unveil on a bare wall" {
  tab = open_page()
  tab.press("u")
  expect tab.is_disabled("Unveil") and tab.count(css("dialog")) == 0
}
