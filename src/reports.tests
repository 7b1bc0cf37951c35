import server/scenarios { TestClient, anonymous, wait }
import ../share/findings { Answer, Finding }
import ../share/journey { Verdict, per_step }
import ./account { joined, signed_in }
import ./main { play }
import ./stores { listed_store, take_off_list }

// Reads a verdict for each step, as in "easy awkward - -", where a dash is a step that wasn't
// tried.
pub fn rated(software: Software, verdicts: Str) -> Answers {
  words = verdicts.words().list()
  Answers {
    software,
    steps: per_step(step => Answer { verdict: Verdict.from_name(words[Int(step)]) }),
  }
}

pub fn filed(author: TestClient, store_id: Str, software: Software, verdicts: Str) -> Text {
  author.send(Server.reports.file(store_id, rated(software, verdicts)))
}

pub fn shown(author: TestClient, id: Str) -> ShownReport {
  author.send(Server.reports.own(id)).report
}

pub fn correct_to(author: TestClient, id: Str, answers: Answers) {
  report = shown(author, id)
  _ = author.send(
    Server.reports.correct(id, Edit.of(Answers(report.software, report.findings), answers))
  )
}

test "only its author can open, correct or delete a report, and not even an admin" with scenarios {
  play(() => {
    ann = joined("ann")
    id = filed(ann, listed_store("Quill"), :nvda, "easy - - -")
    before = shown(ann, id)
    correcting =
      Server.reports.correct(id, Edit.of(rated(:nvda, "easy - - -"), rated(:nvda, "awkward - - -")))
    deleting = Server.reports.delete(Seen.of(before))
    for other in [joined("bo"), signed_in("admin")] {
      expect other.send(Server.reports.own(id)) fails e and e.kind is :forbidden
      expect other.send(correcting) fails e and e.message == "You can only change your own reports."
      expect other.send(deleting) fails e and e.kind is :forbidden
    }

    expect shown(ann, id) == before
    ann.send(deleting)
    expect ann.send(correcting) fails e
      and e.message == "That report has been deleted or taken down."
  })
}

test "a report needs an account, a rated step and a store that's on the list" with scenarios {
  play(() => {
    (ann, quill) = (joined("ann"), listed_store("Quill"))
    expect filed(anonymous(), quill, :nvda, "easy - - -") fails e and e.kind is :signed_out
    expect filed(ann, quill, :nvda, "- - - -") fails e
      and e.message.starts_with("Rate at least one")
    expect filed(ann, "nowhere", :nvda, "easy - - -") fails e and e.kind is :not_found

    id = filed(ann, quill, :nvda, "easy - - -")
    expect correct_to(ann, id, rated(:nvda, "- - - -")) fails e
      and e.message.starts_with("Rate at least one")
    take_off_list(signed_in("admin"), quill)
    expect filed(ann, quill, :nvda, "easy - - -") fails e
      and e.message == "Quill has been taken off the list, so it takes no new reports."
    correct_to(ann, id, rated(:nvda, "awkward - - -"))
  })
}

test "a correction keeps the report's date, and only counts if it changes something"
    with scenarios {
  play(() => {
    ann = joined("ann")
    id = filed(ann, listed_store("Quill"), :nvda, "easy - - -")
    before = shown(ann, id)
    wait(1h)
    correct_to(ann, id, rated(:nvda, "easy - - -"))
    expect shown(ann, id) == before

    correct_to(ann, id, rated(:jaws, "easy - - -"))
    after = shown(ann, id)
    expect after.software is :jaws and after.filed_at == before.filed_at
    expect after.corrected_at is some(moment) and moment - before.filed_at >= 1h
    expect ann.send(Server.reports.delete(Seen.of(before))) fails e
      and e.code == "changed_elsewhere"
  })
}

test "text is trimmed, and is dropped from a step that wasn't tried" {
  var answers = rated(:nvda, "awkward - - -")
  answers.steps.search.workaround = " Press B.\n"
  answers.steps.basket.note = "Never mind."
  findings = answers.findings()
  expect findings.search == Finding { verdict: :awkward, workaround: "Press B." }
  expect findings.basket is none
}
