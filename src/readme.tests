// The example in README.md, step by step.
import test_tabs { BrowserTab, css, open_tab }
import server/scenarios { becomes_true }
import server/scenarios
import ./account { join_by_form }
import ./main { play }

fn joined_in_browser(name: Str) -> BrowserTab {
  tab = open_tab("/", browser: name)
  tab.click("Join or sign in")
  join_by_form(tab, name)
  tab
}

fn start_and_propose(ann: BrowserTab) {
  ann.click("Start a letter")
  ann.type("Title", "Slow down Elm Street")
  ann.type("Addressed to", "the Town Council")
  ann.click("Start the letter")
  for (label, words) in [
    ("Opening", "Cars go too fast."),
    ("Humps", "Build speed humps."),
    ("Parking", "Remove the parking."),
  ] {
    ann.click("Propose a paragraph")
    ann.type("Short label", label)
    ann.type("Paragraph", words)
    ann.click("Propose it")
  }
}

fn mark(tab: BrowserTab, answers: [(Int, Str)]) {
  tab.click("Drafts")
  tab.click("Slow down Elm Street")
  for (number, answer) in answers { tab.click(css("#paragraph-{number} button", text: answer)) }
  tab.click("The rest are fine")
}

fn switch_in(ann: BrowserTab) {
  ann.click("Editor's desk")
  expect ann.texts(css(".tally strong, .signers li")) == ["0 of 3"]
  ann.click("¶1 Opening")
  expect ann.texts(css(".tally strong, .signers li")) == ["1 of 3", "Ann"]
  expect ann.texts(css("#switch-2 .outcome p")) == ["Gains Bo"]
  ann.click("¶2 Humps")
  expect ann.texts(css(".tally strong, .signers li")) == ["2 of 3", "Ann", "Bo"]
  expect ann.texts(css("#switch-3 .outcome p")) == ["Gains Cy", "Loses Bo"]
  expect ann.is_visible("No other mix of these paragraphs would have more likely signers.")
}

test "README.md's example goes from joining to a signed letter" with scenarios, test_tabs {
  set_time_limit(2m)
  play(() => {
    (ann, bo, cy) = (joined_in_browser("Ann"), joined_in_browser("Bo"), joined_in_browser("Cy"))
    start_and_propose(ann)
    mark(ann, [(1, "Essential")])
    mark(bo, [(2, "Essential"), (3, "Unacceptable")])
    mark(cy, [(3, "Essential")])
    switch_in(ann)

    ann.click("Freeze for signing")
    ann.click("Freeze version 1")
    expect ann.is_visible("Nobody has signed this version.")
    ann.click("Sign version 1")
    expect becomes_true(10s, () => bo.is_visible("Read and sign version 1"))
    bo.click("Read and sign version 1")
    bo.click("Sign version 1")

    visitor = open_tab("/")
    visitor.click("Slow down Elm Street")
    expect visitor.texts(css(".letter-sheet > .wording"))
      == ["To the Town Council,", "Cars go too fast.", "Build speed humps."]
    expect visitor.texts(css(".signatures :is(h2, span)")) == ["Signed by 2 neighbors", "Ann", "Bo"]
  })
}
