import server/scenarios { Reply, wait }
import ./fleet { Person, add_driver, add_staff, replacing, whole_day, with_server }

with scenarios

fn Person.history(self, date: Str) -> Reply { @client.get("/days/{date}/history") }

fn Person.send(self, date: Str, version: Int, body: Str) -> Int {
  @client.put("/days/{date}", replacing(version, body)).status()
}

// Each entry's fields, apart from its periods and the values of its times.
fn Person.outline(self, date: Str) -> List<Text> {
  json.parse(@history(date).body).at("items").items().map(entry => {
    var words = "{entry.at("version").int()} {entry.at("source").text()}"
    if entry.at("proposal_id").opt_int() is some(id) { words.add(" #{id}") }
    if entry.at("made_at").opt_text() is none { words.add(", undated") }
    if entry.at("certified_at").opt_text() is not none { words.add(", certified") }
    words
  })
}

test "a version says how and when it was made" {
  with_server(() => {
    (ann, sam) = (add_driver("ann"), add_staff("sam"))
    expect ann.send("2027-02-20", 0, whole_day("2027-02-20", "off_duty")) == 200
    expect ann.outline("2027-02-20") == ["1 recorded"]
    expect ann.history("2027-02-20").is_time_near("items.0.made_at", 0s)

    wait(1h)
    expect ann.send("2027-02-20", 1, whole_day("2027-02-20", "on_duty")) == 200
    expect ann.outline("2027-02-20") == ["2 corrected"]
    expect ann.history("2027-02-20").is_time_near("items.0.made_at", 0s)

    id = sam.propose(ann, "20T07:00", "20T08:00", "driving")
    wait(1h)
    ann.accept(id)
    expect ann.outline("2027-02-20") == ["3 accepted #{id}"]
    expect ann.history("2027-02-20").is_time_near("items.0.made_at", 0s)
  })
}

test "staff name the driver whose history they want, and a driver gets only their own" {
  with_server(() => {
    (ann, bo, sam) = (add_driver("ann"), add_driver("bo"), add_staff("sam"))
    ann.record(20)
    expect bo.send("2027-02-20", 0, whole_day("2027-02-20", "on_duty")) == 200
    anns = "/days/2027-02-20/history?driver_id={ann.id}"
    for client in [ann.client, sam.client, fleet.log_in("admin")] {
      expect client.get(anns).body == ann.history("2027-02-20").body
    }

    expect fleet.periods_at(sam.client.get(anns), "items.0.periods") == fleet.usual_periods
    for query in ["", "?driver_id="] {
      expect sam.client.get("/days/2027-02-20/history{query}").status() == 400
    }

    never_recorded = "/days/2027-02-21/history?driver_id={ann.id}"
    for refused in [
      bo.client.get(anns),
      bo.client.get(never_recorded),
      sam.client.get(never_recorded),
      sam.client.get("/days/2027-02-20/history?driver_id={sam.id}"),
    ] {
      expect refused.status() == 404 and refused.body == ann.history("2027-02-21").body
    }
  })
}
