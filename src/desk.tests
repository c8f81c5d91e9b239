import tasks
import server/scenarios
import ./account { signed_in }
import ./elm_street { Street, humps, parking }
import ./main { play }

with scenarios

test "each switch gains and loses just who it said it would, from every draft" {
  play(() => {
    Street { id, ann, .. } = elm_street.drafted()

    // These switches visit each of the 16 drafts once.
    for number in [1, 2, 1, 3, 1, 2, 1, 4, 1, 2, 1, 3, 1, 2, 1, 4] {
      before = ann.send(Server.desk.forecast(id))
      foreseen = before.switches[number - 1]
      ann.send(Server.desk.switch(id, number, not foreseen.is_in_draft))
      staying = before.signers.filter(name => not foreseen.lost.has(name))
      expect staying.size == before.signers.size - foreseen.lost.size
      expect ann.send(Server.desk.forecast(id)).signers == (staying + foreseen.gained).sorted()
    }
  })
}

test "someone who hasn't weighed in isn't counted" {
  play(() => {
    Street { id, ann, .. } = elm_street.proposed()
    found = ann.send(Server.desk.forecast(id))
    expect found.signers.is_empty() and found.holdouts.is_empty()
  })
}

test "switches from several tabs at once all count, and a repeated one changes nothing" {
  play(() => {
    Street { id, ann, .. } = elm_street.drafted()
    numbers = [humps, parking, humps]
    _ = tasks.map_index(3, i => ann.send(Server.desk.switch(id, numbers[i], true)))
    expect ann.send(Server.desk.forecast(id)).signers == ["Ann", "Cy", "Di"]
  })
}

test "only the editor has the desk, and not even an admin does" {
  play(() => {
    Street { id, ann, bo, .. } = elm_street.drafted()
    for other in [copy bo, signed_in("admin")] {
      expect other.send(Server.desk.forecast(id)) fails e
        and e.message == "Only this letter's editor can see who marked what."
      expect other.send(Server.desk.switch(id, humps, true)) fails e
        and e.message == "Only this letter's editor can do that."
    }

    expect ann.send(Server.desk.switch(id, 5, true)) fails e and e.kind is :not_found
  })
}
