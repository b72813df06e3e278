// The farm's time zone, and the time by the server's clock.
import calls { Seen }
import text_search
import tzdata
import server/backend { Now, Staff, User }
import ./state { State }

const usual_zones: List<Text> = ["America/New_York", "America/Chicago", "America/Denver"]

export query name(_: User, db: State) -> Text { db.zone }
export query time(_: User, now: Now) -> Moment { now }

export query search(_: Staff, words: Text) -> List<Text> {
  if words.is_blank() { return usual_zones }
  var found = tzdata.names().filter(it => text_search.contains(it.replace("_", " "), words))
  found.truncate(30)
  found
}

export mutation set(_: Staff, edit db: State, seen: Seen<Text>, zone: Text) {
  seen.check_unchanged(db.zone)
  if tzdata.load(zone) is none {
    fail calls.invalid("Choose a zone from the list.", field: "zone")
  }

  db.zone = zone
}
