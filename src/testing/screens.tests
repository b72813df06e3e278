// Reads what a screen shows.
import test_tabs { BrowserTab, css }

// Returns the names in each lane, from fit to too wet.
pub fn lanes(tab: BrowserTab) -> List<Text> {
  ["fit", "probably_fit", "unknown", "probably_wet", "wet"].map(lane => {
    tab.texts(css(".lane.{lane} .field-card > a")).join(" ")
  })
}

pub fn card_text(tab: BrowserTab, name: Str) -> Text {
  tab.texts(css(".field-card", showing: name)).first_where(it => it.starts_with(name)) else ""
}

// The text of the question that's being asked, if there is one.
pub fn question(tab: BrowserTab) -> List<Text> { tab.texts(css("[role=alertdialog] p")) }
