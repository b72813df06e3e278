import test_tabs { css }
import server/scenarios { anonymous }
import ./crews
import ./testing/actions { add_field, report, send_planter }
import ./testing/farms { five_field_farm_with_crews, home, play_with_crew_out, ridge }
import ./testing/scenes { play }
import ./testing/screens { lanes }
import ./testing/users { invited }

with scenarios

test "a manager adds fields, is told of mistakes, and edits one" with test_tabs {
  play(() => {
    tab = invited("meg", :manager).0.open_tab("/fields")
    expect tab.is_visible("No fields yet. A manager adds them here.")
    tab.click("Add fields")
    for (name, acres) in [("Sandhill", "1200"), ("Creek", "45"), (" creek", "0")] {
      tab.type("Name", name)
      tab.type("Acres", acres)
      tab.click("Add field")
    }

    expect tab.is_visible("Enter whole acres, from 1 to 100,000.")
    tab.type("Acres", "10")
    tab.click("Add field")
    expect tab.is_visible("There's already a field called Creek.")
    tab.click("Done")

    tab.click("Edit Creek")
    tab.type(css("dialog select"), "soybeans")
    tab.click("Save")
    expect tab.texts(css("tbody tr")) == ["Creek Soybeans 45 Edit", "Sandhill Corn 1,200 Edit"]
    expect tab.is_visible("2 fields, 1,245 acres")
  })
}

test "a field may have an area, which can be changed or taken away" with test_tabs {
  play(() => {
    (meg, _) = invited("meg", :manager)
    tab = meg.open_tab("/fields")
    tab.click("Add fields")
    tab.type("Name", "Creek")
    tab.type("Acres", "45")
    tab.type("Area (optional)", "Hills")
    tab.click("Add field")
    tab.click("Done")
    expect tab.texts(css("tbody tr")) == ["Creek Hills Corn 45 Edit"]

    tab.click("Creek")
    for (typed, shown) in [("River", "45 ac · Corn · River"), (" ", "45 ac · Corn")] {
      tab.click("Edit")
      tab.type("Area (optional)", typed)
      tab.click("Save")
      expect tab.texts(css("hgroup p")) == [shown]
    }

    expect meg.send(Server.farm_fields.get(1)).details.area is none
  })
}

test "an edit can't take another field's name, or undo a change that it hasn't seen" {
  play(() => {
    (meg, _) = invited("meg", :manager)
    (id, _) = (add_field(meg, "Sandhill"), add_field(meg, "Creek"))
    seen = FieldDetails { name: "Sandhill", acres: 80 }
    renaming = Edit.of(seen, FieldDetails { ..seen, name: "CREEK" })
    expect meg.send(Server.farm_fields.update(id, renaming)) fails e
      and e.message == "There's already a field called Creek."

    resizing = Edit.of(seen, FieldDetails { ..seen, acres: 90 })
    _ = meg.send(Server.farm_fields.update(id, resizing))
    late = Edit.of(seen, FieldDetails { ..seen, acres: 70 })
    expect meg.send(Server.farm_fields.update(id, late)) fails e and e.code == "changed_elsewhere"
  })
}

test "a scout sees the fields but can't change them, and a stranger sees none" with test_tabs {
  play(() => {
    ((meg, _), (sam, _)) = (invited("meg", :manager), invited("sam"))
    _ = add_field(meg, "Sandhill")
    tab = sam.open_tab("/fields")
    expect tab.texts(css("tbody tr")) == ["Sandhill Corn 80"] and not tab.is_visible("Add fields")
    expect add_field(sam, "Creek") fails e and e.kind is :forbidden
    expect anonymous().send(Server.farm_fields.list()) fails e and e.kind is :signed_out
  })
}

test "a retired field leaves the board and marks no other, until it's brought back" with test_tabs {
  play(() => {
    (meg, sam) = five_field_farm_with_crews()
    tab = meg.open_tab("/fields/{home}")
    tab.click("Retire")
    tab.click("Retire field")
    expect lanes(sam.open_tab("/")) == ["", "", "Orchard Ridge", "Slough", "Creek"]
    expect report(sam, home, :fit) fails e and e.message == "Home has been retired."
    expect send_planter(meg, home, :fit) fails e and e.message == "Home has been retired."
    list = sam.open_tab("/fields")
    expect list.is_visible("4 fields, 1,350 acres") and list.is_visible("Home Retired")

    tab.click("Bring back")
    expect lanes(sam.open_tab("/"))[..2] == ["Home", "Ridge"]
    send_planter(meg, home, :fit)
    expect meg.send(Server.farm_fields.set_retired(home, true)) fails e
      and e.message == "Planter is at Home. End that trip first."
  })
}

test "a retired field keeps its name, and leaves the order" with test_tabs {
  play_with_crew_out((meg, _) => {
    meg.send(Server.farm_fields.set_retired(ridge, true))
    expect add_field(meg, "ridge") fails e
      and e.message == "There's already a retired field called Ridge."
    expect meg.open_tab("/order").texts(css("tbody tr"))
      == ["Home 0 fields 1 field Probably fit", "Slough 1 field 0 fields Fit"]
  })
}

// ## Names that look the same

test "a name that differs from another only in its white space is refused" {
  play(() => {
    (meg, _) = invited("meg", :manager)
    (_, creek_id) = (add_field(meg, "North 40"), add_field(meg, "Creek"))
    meg.send(Server.crews.add("North 40"))
    creek = FieldDetails { name: "Creek", acres: 80 }
    twins: List<Name> = ["north  40", "north\t40", "north\u{a0}40"]
    for name in twins {
      expect add_field(meg, name) fails e
        and e.message == "There's already a field called North 40."
      renaming = Edit.of(creek, FieldDetails { ..creek, name })
      expect meg.send(Server.farm_fields.update(creek_id, renaming)) fails e
        and e.message == "There's already a field called North 40."
      expect meg.send(Server.crews.add(name)) fails e
        and e.message == "There's already a crew called North 40."
    }

    _ = add_field(meg, "North40")
    meg.send(Server.crews.add("North40"))
  })
}

// A drawn name is a few letters, each with some white space or none after it.
table Space   | text: Str {
  plain       | " "
  tab         | "\t"
  new_line    | "\n"
  no_break    | "\u{a0}"
  narrow      | "\u{202f}"
  em          | "\u{2003}"
  ideographic | "\u{3000}"
}

type Gap = List<Space> where it.size <= 3
data Spelling { is_capital: Bool, gaps: [Gap; 4] }
type Use = add_field | rename_first_field | add_crew
type Uses = List<(Use, Spelling)> where it.size <= 12

fn Spelling.name(self) -> Name {
  gaps = @gaps.map(gap => gap.map(space => Text(space.text)).join(""))
  letter = if @is_capital { "A" } else { "a" }
  Name.of("{gaps[0]}{letter}{gaps[1]}b{gaps[2]}c{gaps[3]}") else panic("too long")
}

// All that a reader can tell of it is whether each letter touches the next.
fn Spelling.look(self) -> (Bool, Bool) { (@gaps[1].is_empty(), @gaps[2].is_empty()) }

test "a field's or a crew's name is refused just when it looks like another's" (
  first: Spelling,
  uses: Uses,
) {
  set_time_limit(2m)
  play(() => {
    (meg, _) = invited("meg", :manager)
    first_id = add_field(meg, first.name())
    var field_looks: List<(Bool, Bool)> = [first.look()], crew_looks = List<(Bool, Bool)>()
    for (use, spelling) in uses {
      (name, look) = (spelling.name(), spelling.look())
      seen = meg.send(Server.farm_fields.get(first_id)).details
      details = FieldDetails { ..seen, name }
      (is_taken, reply) = match use {
        :add_field => (field_looks.has(look), meg.post_call(Server.farm_fields.add(details)))
        :rename_first_field => (
          field_looks[1..].has(look),
          meg.post_call(Server.farm_fields.update(first_id, Edit.of(seen, details))),
        )
        :add_crew => (crew_looks.has(look), meg.post_call(Server.crews.add(name)))
      }

      if is_taken {
        expect reply.status() == 400 and reply.contains("There's already a")
        continue
      }

      expect reply.status() == 200
      match use {
        :add_field => field_looks.push(look)
        :rename_first_field => field_looks[0] = look
        :add_crew => crew_looks.push(look)
      }
    }
  })
}
