import test_tabs { css }
import server/scenarios { wait }
import ./farm_fields
import ./testing/actions { add_field }
import ./testing/scenes { play }
import ./testing/screens { lanes }
import ./testing/users { invited }

with scenarios

test "a manager tries the sample at any hour, and clears it away" with test_tabs {
  play(() => {
    wait(each(0h, 12h, 21h))
    (meg, _) = invited("meg", :manager)
    tab = meg.open_tab("/")
    tab.click("Try a sample farm")
    expect tab.has_text(css("hgroup", showing: "Field board"), "It fell on 16 of 18 fields.")
    expect lanes(tab)[0] == "Gravel Pit Railroad Windmill"
    expect tab.count(css(".fit .missed")) == 2 and lanes(tab)[4] == "Pothole Slough"
    expect lanes(tab)[1] == "Sandhill" and lanes(tab)[3] == "River Bottom"

    tab.click("Clear the sample")
    tab.click("Erase it all")
    expect tab.is_visible("No fields yet") and tab.count(css(".sample-notice")) == 0
    expect meg.send(Server.sample.may_load())
  })
}

test "the sample's fields have areas, apart from the new lease" {
  play(() => {
    (meg, _) = invited("meg", :manager)
    meg.send(Server.sample.load())
    expect meg.send(Server.farm_fields.by_area())
        .map(it => Text("{it.name else "None"} {it.fields.size}"))
      == ["Hills 5", "Town 2", "Flats 5", "River 5", "None 1"]
  })
}

test "a long list of fields or of rains is summed up" with test_tabs {
  play(() => {
    (meg, _) = invited("meg", :manager)
    meg.send(Server.sample.load())
    tab = meg.open_tab("/")

    // The other two are Timber Edge and Creek Forty.
    expect tab.is_visible("Long Rows, County Line, Miller Place, and 2 more are probably wet.")
    tab.click("Windmill")
    expect tab.is_visible("Windmill dried first after 4 rains, most lately Feb 16")
  })
}

test "a real farm can't be mixed with the sample, or cleared" {
  play(() => {
    (meg, _) = invited("meg", :manager)
    _ = add_field(meg, "Ridge")
    expect meg.send(Server.sample.load()) fails e and e.message.contains("into an empty farm")
    expect meg.send(Server.sample.clear()) fails e and e.message.contains("already been cleared")
    expect meg.send(Server.farm_fields.list()).size == 1
  })
}

test "a report of a sample field that arrives late can't mark a real one fit" with test_tabs {
  play(() => {
    ((meg, _), (sam, _)) = (invited("meg", :manager), invited("sam"))
    meg.send(Server.sample.load())
    tab = sam.open_tab("/")
    tab.click("Report Sandhill")
    tab.click(css("dialog label", text: "Fit for machinery"))
    tab.set_network(:offline)
    meg.send(Server.sample.clear())
    _ = add_field(meg, "Swamp")
    tab.click("Save report")
    tab.set_network(:ok)
    wait(40s)
    expect lanes(meg.open_tab("/")) == ["", "", "Swamp", "", ""]
  })
}

type Step = add_field | load | clear
type Steps = List<Step> where it.size <= 12

// A screen, a link or a call that's out of date names a field by its number alone.
test "a field's number never comes to mean another field" (steps: Steps) {
  set_time_limit(2m)
  play(() => {
    (meg, _) = invited("meg", :manager)
    var listed = List<Int>(), erased = List<Int>()
    for i, step in [Step.load] + steps {
      is_sample = meg.send(Server.sample.is_loaded())
      match step {
        :add_field => _ = add_field(meg, Name.of("Field {i}") else panic("that's short enough"))
        :load => if listed.is_empty() { meg.send(Server.sample.load()) }
        :clear => if is_sample {
          meg.send(Server.sample.clear())
          erased.extend(listed)
        }
      }

      listed = meg.send(Server.farm_fields.list()).map(field => field.id)
      expect listed.filter(id => erased.has(id)) == []
    }
  })
}
