// What page tests do to the street, and read from it.
import test_tabs { BrowserTab, becomes_true, css, open_tab, role }
import ./rules/link
import ./rules/piece { Piece }

// Columns and rows can be fractions, to point between the pegs.
pub fn point_at_peg(tab: BrowserTab, column: F64, row: F64) {
  tab.point_at(css("svg.underground"), 54.0 + 62.0 * column, 50.0 + 50.0 * row)
}

pub fn drag_through(tab: BrowserTab, pegs: [(F64, F64)]) {
  for at, (column, row) in pegs {
    point_at_peg(tab, column, row)
    if at == 0 { tab.pointer_down() }
  }

  tab.pointer_up()
}

pub fn gauge(tab: BrowserTab, site: Int) -> Text { tab.texts(css("#gauge-{site * 3}")).join("") }

pub fn go_to(tab: BrowserTab, street: Str) {
  tab.click("Streets")
  tab.click(role(:menuitemradio, street))
}

pub fn is_marked(tab: BrowserTab, cell: Str) -> Bool {
  tab.attribute(cell, "aria-pressed") == "true"
}

pub fn agree_to_start_over(tab: BrowserTab) {
  tab.click("Start over")
  tab.click(css("dialog button", text: "Start over"))
}

pub fn open_piece(music: Piece) -> BrowserTab { open_tab("/#tune={link.encode(music)}") }

pub fn copy_link(tab: BrowserTab) -> Text {
  tab.click("Share")
  tab.click("Copy a link")
  copied = tab.copied() else panic("nothing was copied")
  "/#{copied.cut('#').1 else ""}"
}

pub fn add_place(tab: BrowserTab, section: Str) {
  tab.click("Add a place")
  tab.click(role(:menuitem, section))
}

// The song's sections in their order, with the playhead's place in brackets.
pub fn order(tab: BrowserTab) -> Text {
  var sections = List<Text>()
  for at, name in tab.texts(css(".section-name")) {
    is_current = tab.attribute("Pick place {at + 1}, {name}", "aria-current") == "true"
    sections.push(if is_current { "[{name}]" } else { name })
  }

  sections.join(" ")
}

// Each place's figures, once the strip has caught up.
pub fn figures(tab: BrowserTab) -> List<Text> {
  expect becomes_true(2s, () => not tab.is_visible("Catching up…"))
  tab.texts(css(".figures"))
}

pub fn liters(tab: BrowserTab) -> Text { figures(tab).map(it => it.cut(' ').0).join(" ") }
