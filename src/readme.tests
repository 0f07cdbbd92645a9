// Follows the steps under "Try it" in README.md, so change the two together.
import test_tabs { css, open_tab }
import server/scenarios { becomes_true }
import ./account { join_by_form }
import ./main { play }

test "two new readers see a sealed comment open" with scenarios, test_tabs {
  play(() => {
    ann = open_tab("/")
    join_by_form(ann, "Ann")
    ann.click("Start a club")
    ann.type("Club name", "Tuesdays")
    ann.click("Start the club")
    ann.click("Copy link")
    code = Text((ann.copied() else "").cut_text("/join/").1 else panic("it's an invitation"))
    ann.click("Add a book")
    ann.type("Title", "Emma")
    ann.type("Chapters", "12")
    ann.click("Start reading")

    bo = open_tab("/join/{code}", browser: "private")
    join_by_form(bo, "Bo")
    for label in ["Join the club", "Emma", "I finished chapter 1", "Write about chapter 1"] {
      bo.click(label)
    }

    bo.type("Your comment", "Poor Miss Taylor!")
    bo.click("Seal it")
    for label in ["I finished chapter 1", "Write about chapter 1"] { ann.click(label) }
    expect ann.count(css(".words")) == 0 and bo.count(css(".seal")) == 1

    for label in ["Emma", "Open chapter 1", "Move the line", "Chapter 1"] { ann.click(label) }
    expect becomes_true(5s, () => bo.count(css(".seal")) == 0)
    for tab in [ann, bo] { expect tab.texts(css(".words")) == ["Poor Miss Taylor!"] }
  })
}
