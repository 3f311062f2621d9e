// What several scenes do or read on a page. ../helpers.tests has the people, their calls and the
// screens' paths. A file of scenes imports helpers, and never another file of scenes.
import test_tabs { BrowserTab, css }
import ../helpers { Colleague }

// A notebook has more than one thing that's labeled "Notes".
pub const notes_tab = css("[role=tab]", text: "Notes")

// Signs what's in the form, and confirms it.
pub fn sign(tab: BrowserTab) {
  tab.click("Sign the review")
  tab.click("Sign")
}

// The year's result, and the earlier one.
pub fn results(tab: BrowserTab) -> List<Text> {
  tab.texts(css(":is(.whole-year, .earlier-result) > b"))
}

// The title of each finding.
pub fn findings(tab: BrowserTab) -> List<Text> { tab.texts(css(".findings strong")) }

// The tone, title and detail of the finding about the rating.
pub fn about_rating(tab: BrowserTab) -> List<Text> {
  tone = tab.attribute(css(".findings li:first-child"), "class") else ""
  [tone] + tab.texts(css(".findings li:first-child > :is(strong, p)"))
}

// Each signed rating in the team's table, followed by its labels.
pub fn signed_ratings(tab: BrowserTab) -> List<Text> {
  tab.texts(css(".signed-rating > :is(.mark-chip, .badge)"))
}

// The reminders on someone's home screen.
pub fn errands(person: Colleague) -> List<Text> { person.open_tab("/").texts(css(".errands a")) }

// The percentages in an element's style, in order.
pub fn position(tab: BrowserTab, selector: Str) -> List<F64> {
  style = tab.attribute(css(selector), "style") else panic("it has no style")
  style.replace(":", "%").split('%').list().filter_map(part => part.trim().to_float())
}
