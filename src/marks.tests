import tasks
import test_tabs { css, in_row }
import server/scenarios { TestClient, wait }
import ./elm_street { crosswalk, humps, opening, parking }
import ./main { play }
import ./paragraphs

with scenarios

fn marks_of(neighbor: TestClient, id: Str) -> List<Mark?> {
  neighbor.send(Server.paragraphs.list(id)).map(proposal => proposal.my_mark)
}

test "a neighbor marks paragraphs, changes their mind, and has one mark on each" with test_tabs {
  play(() => {
    street = elm_street.proposed()
    tab = street.bo.open_tab("/letters/{street.id}")
    tab.click(in_row("¶2 Crosswalk", "Essential"))
    tab.click(in_row("¶3 Humps", "Essential"))
    tab.click(in_row("¶3 Humps", "Unacceptable"))
    tab.reload()
    expect tab.texts(css("[aria-pressed=true]")) == ["Essential", "Unacceptable"]
    expect tab.count(css(".badge", text: "Not answered")) == 2
    expect marks_of(street.bo, street.id) == [none, :essential, :unacceptable, none]
    expect marks_of(street.cy, street.id) == [none, none, none, none]
  })
}

test "a mark shows at once, and goes back if it can't be saved" with test_tabs {
  play(() => {
    street = elm_street.proposed()
    tab = street.bo.open_tab("/letters/{street.id}")
    tab.set_network(:offline)
    tab.click(in_row("¶3 Humps", "Unacceptable"))
    expect tab.texts(css("[aria-pressed=true]")) == ["Unacceptable"]
    wait(1m)
    expect tab.count(css("[aria-pressed=true]")) == 0
    expect tab.has_text(css("body"), "The server can't be reached")
  })
}

test "the last mark that's chosen stands, even if an earlier one is slow" with test_tabs {
  play(() => {
    street = elm_street.proposed()
    tab = street.bo.open_tab("/letters/{street.id}")
    tab.set_network(:late_request(5s))
    tab.click(in_row("¶1 Opening", "Essential"))
    tab.click(in_row("¶1 Opening", "Unacceptable"))
    wait(20s)
    expect marks_of(street.bo, street.id)[0] == :unacceptable
  })
}

test "marks that are made at once from several devices are all kept" {
  play(() => {
    street = elm_street.proposed()
    _ = tasks.map_index(4, i => street.bo.send(Server.marks.set(street.id, i + 1, :essential)))
    expect marks_of(street.bo, street.id) == [:essential, :essential, :essential, :essential]
  })
}

test "accepting the rest replaces no mark, and skips what wasn't shown" {
  play(() => {
    street = elm_street.proposed()
    street.bo.send(Server.marks.set(street.id, humps, :unacceptable))
    street.bo.send(Server.marks.accept_rest(street.id, [opening, crosswalk, humps]))
    expect marks_of(street.bo, street.id) == [:fine, :fine, :unacceptable, none]
  })
}

test "a paragraph that hasn't been proposed can't be marked" {
  play(() => {
    street = elm_street.proposed()
    call = each(
      Server.marks.set(street.id, 5, :essential),
      Server.marks.accept_rest(street.id, [parking, 5]),
    )
    expect street.bo.send(call) fails e and e.message == "This letter has no such paragraph."
  })
}
