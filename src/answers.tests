// What's kept of a driver's answer, and of why a proposal went stale.
import json
import server/scenarios { Reply }
import ./december { certified_december, dec, shift, standings, untouched }
import ./fleet { Person, replacing, with_server }

with scenarios

fn Person.reject_with(self, id: Int, note: Str) -> Reply {
  @client.post("/proposals/{id}/reject", json.object().put("note", note).finish())
}

test "a rejection's note is shown from then on, and can't be changed" {
  with_server(() => {
    (ann, sam) = certified_december()
    id = sam.propose_changes(ann, december.moved_break())
    for unfit in ["", "  ", "é".repeat(501), "a\0b"] {
      expect ann.reject_with(id, unfit).status() == 400
    }

    expect sam.listed("/proposals", "state") == ["pending"]

    note = "My break was at noon."
    expect ann.reject_with(id, note).text_at("note") == note
    expect ann.reject_with(id, "Or was it?").status() == 409
    expect ann.answer(id, "reject").status() == 409
    expect sam.client.get("/proposals/{id}").text_at("note") == note
    expect sam.listed("/proposals?state=rejected", "note") == [note]
    expect standings(ann) == untouched

    longest = "é".repeat(500)
    another = sam.propose(ann, dec("12:00"), dec("12:30"), "driving")
    expect ann.reject_with(another, longest).text_at("note") == longest
  })
}

test "a rejection needs no note, and one can't be added later" {
  body = each("", "\{\}", `{"note":null}`)
  with_server(() => {
    (ann, sam) = certified_december()
    id = sam.propose(ann, dec("12:00"), dec("12:30"), "driving")
    for unfit in [`{"notes":"No."}`, `{"note":1}`, "No."] {
      expect ann.client.post("/proposals/{id}/reject", unfit).status() == 400
    }

    expect ann.client.post("/proposals/{id}/reject", body).text_at("state") == "rejected"
    expect ann.reject_with(id, "No.").status() == 409
    expect not sam.client.get("/proposals/{id}").contains(`"note"`)
  })
}

test "accepting ignores its body, so it keeps no note" {
  with_server(() => {
    (ann, sam) = certified_december()
    for at, body in [`{"note": "under protest"}`, "no"] {
      id = sam.propose(ann, dec("0{at + 1}T05:30"), dec("0{at + 1}T06:00"), "on_duty")
      accepted = ann.client.post("/proposals/{id}/accept", body)
      for shown in [accepted, sam.client.get("/proposals/{id}")] {
        expect (shown.status(), shown.text_at("state")) == (200, "accepted")
        expect not shown.contains(`"note"`)
      }
    }
  })
}

test "a stale proposal says what made it so, whatever happens later" {
  with_server(() => {
    (ann, sam) = certified_december()
    chosen = sam.propose(ann, dec("09:00"), dec("10:00"), "on_duty")
    overlapping = sam.propose(ann, dec("09:30"), dec("12:30"), "yard_move")
    corrected = sam.propose(ann, dec("12:00"), dec("02T01:00"), "on_duty")
    ann.accept(chosen)
    without_break = shift(1).replace("T12:30", "T12:01")
    expect ann.client.put("/days/2026-12-01", replacing(2, without_break)).status() == 200

    // Both of these would make them stale again.
    ann.accept(sam.propose(ann, dec("00:00"), dec("02T06:00"), "sleeper_berth"))
    expect ann.client.put("/days/2026-12-01", replacing(4, shift(1))).status() == 200

    listed = sam.client.get("/proposals?state=stale")
    for at, (id, cause) in [
      (overlapping, json.object().put("proposal_id", chosen).finish()),
      (corrected, json.object().put("date", "2026-12-01").put("version", 3).finish()),
    ] {
      expect ann.client.get("/proposals/{id}").json_at("stale_because") == cause
      expect listed.json_at("items.{at}.stale_because") == cause
    }

    expect not sam.client.get("/proposals?state=accepted").contains("stale_because")
  })
}
