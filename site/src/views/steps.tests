// Steps and questions that several page tests share.
import test_tabs { BrowserTab, css }

pub fn open_list(tab: BrowserTab) { tab.click(css(".screens [role=tab]:nth-child(2)")) }

pub fn open_finder(tab: BrowserTab) { tab.click("Find programs") }

// The first word of each choice's college, in order.
pub fn listed(tab: BrowserTab) -> List<Text> {
  tab.texts(css(".choice-row .program small")).map(college => copy college.cut(' ').0)
}

pub fn verdicts(tab: BrowserTab) -> List<Text> { tab.texts(css(".replays strong")) }

pub fn remove_choice(tab: BrowserTab, number: Int) {
  tab.click(css(".choices > li:nth-child({number}) .remove"))
}
