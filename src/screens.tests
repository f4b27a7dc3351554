// How scenes open a class's screens, press their buttons and read them back. sample.tests sets up
// the class.
import test_tabs { BrowserTab, css }
import server/scenarios { TestClient, wait }
import ./sample { Sample }

// ## Opening

// The instructor's screen, at its first tab.
pub fn open_roster(class: Sample) -> BrowserTab { class.ida.open_tab("/teach/{class.id}") }

pub fn open_teams(class: Sample) -> BrowserTab { class.ida.open_tab("/teach/{class.id}?tab=teams") }

// A student's screen.
pub fn open_class(class: Sample, name: Str) -> BrowserTab {
  class.student(name).open_tab("/classes/{class.id}")
}

// What each card says in this person's list of classes.
pub fn card_badges(person: TestClient) -> List<Text> {
  person.open_tab("/").texts(css(".class-card .badge"))
}

// ## Teams, on anyone's screen

// Each team's names and times, as in "ann bo: Mon 9 am–11 am".
pub fn shown_teams(tab: BrowserTab) -> List<Text> {
  team_cards(tab).map(card => "{card.names}: {card.times}")
}

// Each team's number and names, as in "1: ann cy".
pub fn numbered_teams(tab: BrowserTab) -> List<Text> {
  team_cards(tab).map(card => "{card.number}: {card.names}")
}

data TeamCard { number: Text, names: Text, times: Text }

fn team_cards(tab: BrowserTab) -> List<TeamCard> {
  tab.texts(css(".team h3")).map(heading => {
    number = heading.replace("Team ", "")
    TeamCard {
      names: tab.texts(css("[data-team='{number}'] strong")).join(" "),
      times: tab.texts(css("[data-team='{number}'] .span")).join(", "),
      number,
    }
  })
}

// ## The instructor's Teams tab

pub fn rerun(office: BrowserTab) { press_at_leisure(office, "Rerun") }

pub fn undo(office: BrowserTab) { press_at_leisure(office, "Undo rerun") }

// The tab has time to hear of earlier changes, and then of this one.
fn press_at_leisure(office: BrowserTab, button: Str) {
  wait(15s)
  office.click(button)
  wait(15s)
}

// Returns whether that published the teams.
pub fn press_publish(class: Sample, office: BrowserTab) -> Bool {
  office.click("Publish teams")
  office.click("Publish")
  class.lineup().status is :published
}

pub fn says_found_none(office: BrowserTab) -> Bool {
  office.has_text(css("main"), "No teams were found")
}

pub fn pinned_names(office: BrowserTab) -> List<Text> {
  office.texts(css(".team strong"))
    .filter(name => office.attribute("Pin {name}", "aria-pressed") == "true")
}

// The lines about a revision's changes, and then each row of moves, as in "cy, Team 2, Team 3".
pub fn listed_changes(office: BrowserTab) -> List<Text> {
  rows = office.texts(css(".changes tbody td")).chunks(3).map(cells => cells.join(", "))
  office.texts(css(".changes > p")) + rows
}

// ## A student's screen

pub const too_late =
  "The teams were published before you saved, so your unsaved changes weren't used."

pub fn name_classmate(tab: BrowserTab, field: Str, name: Str) {
  tab.type(field, name)
  tab.click(css("[role=option]", text: name))
}

// Those whose screen says that their team changed.
pub fn notified(class: Sample) -> List<Text> {
  class.roster_names().filter(name => {
    tab = open_class(class, name)
    is_told = tab.is_visible("Your team changed when the teams were revised.")
    tab.close()
    is_told
  })
}
