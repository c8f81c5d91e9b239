import tasks
import server/scenarios { anonymous }
import ./desk
import ./elm_street { Street, crosswalk, humps, opening }
import ./main { play }
import ./published

with scenarios

test "a version has the draft's paragraphs in order, and stays as it was frozen" {
  play(() => {
    street = elm_street.drafted()
    Street { id, ann, .. } = street
    expect anonymous().send(Server.published.list()).is_empty()
    expect anonymous().send(Server.published.version(id, 1)) fails e and e.kind is :not_found

    ann.send(Server.desk.move(id, crosswalk, opening))
    expect street.freeze() == 1
    ann.send(Server.desk.switch(id, crosswalk, false))
    expect street.freeze() == 2
    expect anonymous().send(Server.published.version(id, 1)).contents.paragraphs
      == ["Paint a crosswalk.", "Cars go too fast."]
    expect anonymous().send(Server.published.version(id, 2)).contents.paragraphs
      == ["Cars go too fast."]
    expect anonymous().send(Server.published.list()).map(listing => listing.number) == [2]
  })
}

test "a draft that's empty, or the same as the last version, isn't frozen" {
  play(() => {
    street = elm_street.proposed()
    expect street.freeze() fails e and e.message == "Switch in at least one paragraph first."
    street.ann.send(Server.desk.switch(street.id, opening, true))
    street.freeze()
    expect street.freeze() fails e and e.message == "Version 1 already says exactly this."
  })
}

test "only the editor freezes, and only the words that they saw" {
  play(() => {
    Street { id, ann, bo, .. } = elm_street.drafted()
    call = Server.freezing.freeze(id, Seen.of(ann.send(Server.freezing.preview(id))))
    expect bo.send(call) fails e and e.kind is :forbidden
    ann.send(Server.desk.switch(id, humps, true))
    expect ann.send(call) fails e and e.message.contains("The draft has changed since you read it.")
  })
}

test "two freezes at once make one version" {
  play(() => {
    Street { id, ann, .. } = elm_street.drafted()
    call = Server.freezing.freeze(id, Seen.of(ann.send(Server.freezing.preview(id))))
    replies = tasks.map_index(2, _ => ann.post_call(call))
    expect replies.count(reply => reply.status() == 200) == 1
    expect ann.send(Server.published.version(id, 1)).newest == 1
  })
}
