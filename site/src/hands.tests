// What page tests do to the street, and read from it.
import test_tabs { BrowserTab, becomes_true, css, open_blank_tab, open_tab, role, wait }
import ./rules/link
import ./rules/piece { Piece }

// No. 1 plays steps 1 and 2, No. 2 plays 7 and 8, and Hydrant C opens on 13 and 14.
// A step is 0.5 s.
pub const turns = "/#tune=ATwBAAUDAAwYJDACAEgDAAAABABMwAAAAAUBAAAwAAA"

pub fn address_of(music: Piece) -> Text { "/#tune={link.encode(music)}" }
pub fn open_piece(music: Piece) -> BrowserTab { open_tab(address_of(music)) }

// A small phone is the narrowest screen that the page has to fit.
pub table Phone | width: Int | height: Int {
  usual         | 390        | 800
  small         | 360        | 740
}

pub fn open_phone(address: Str, phone: Phone = :usual, has_touch: Bool = true) -> BrowserTab {
  tab = open_blank_tab()
  if has_touch { tab.add_touch_screen() }
  tab.resize(phone.width, phone.height)
  tab.visit(address)
  tab
}

// Columns and rows can be fractions, to point between the pegs.
pub fn point_at_peg(tab: BrowserTab, column: F64, row: F64) {
  tab.point_at(css("svg.underground"), 54.0 + 62.0 * column, 50.0 + 50.0 * row)
}

pub fn drag_through(tab: BrowserTab, pegs: [(F64, F64)]) {
  for at, (column, row) in pegs {
    point_at_peg(tab, column, row)
    if at == 0 { tab.pointer_down() }
  }

  tab.pointer_up()
}

pub fn gauge(tab: BrowserTab, site: Int) -> Text { tab.texts(css("#gauge-{site * 3}")).join("") }

pub fn go_to(tab: BrowserTab, street: Str) {
  tab.click("Streets")
  tab.click(role(:menuitemradio, street))
}

pub fn is_marked(tab: BrowserTab, cell: Str) -> Bool {
  tab.attribute(cell, "aria-pressed") == "true"
}

// The first eight steps of a row as they're drawn, with an x for each that's marked.
pub fn marks(tab: BrowserTab, site: Int) -> Text {
  List
    .filled_by(8, step => {
      if tab.attribute(css("#cell-{site}-{step}"), "aria-pressed") == "true" { "x" } else { "." }
    })
    .join("")
}

// The number over the playhead's step.
pub const playheads_number = ".ruler [aria-current=true]"

pub fn playhead(tab: BrowserTab) -> Text { tab.texts(css(playheads_number)).join(" ") }

pub fn agree_to_start_over(tab: BrowserTab) {
  tab.click("Start over")
  tab.click(css("dialog button", text: "Start over"))
}

pub fn copy_link(tab: BrowserTab) -> Text {
  tab.click("Share")
  tab.click("Copy a link")
  copied = tab.copied() else panic("nothing was copied")
  "/#{copied.cut('#').1 else ""}"
}

// The file is then the last of `tab.downloads()`.
pub fn download_recording(tab: BrowserTab) {
  tab.click("Share")
  tab.click("Download a recording")
  wait(1s)
}

pub fn add_place(tab: BrowserTab, section: Str) {
  tab.click("Add a place")
  tab.click(role(:menuitem, section))
}

// The song's sections in their order, with the playhead's place in brackets.
pub fn order(tab: BrowserTab) -> Text {
  var sections = List<Text>()
  for at, name in tab.texts(css(".section-name")) {
    is_current = tab.attribute("Pick place {at + 1}, {name}", "aria-current") == "true"
    sections.push(if is_current { "[{name}]" } else { name })
  }

  sections.join(" ")
}

// Each place's figures, once the strip has caught up.
pub fn figures(tab: BrowserTab) -> List<Text> {
  expect becomes_true(2s, () => not tab.is_visible("Catching up…"))
  tab.texts(css(".figures"))
}

pub fn liters(tab: BrowserTab) -> Text { figures(tab).map(it => it.cut(' ').0).join(" ") }
