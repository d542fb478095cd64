import test_tabs { css, open_tab, role }
import ./page_steps { scores, undo }
import ./wording

test "a drill from before offices could be edited opens in the sample office, with no warning"
    with test_tabs {
  saved = [
    `{"restored":"power"}`, `{"restored":"network"}`, `{"restored":"vault"}`,
    `{"restored":"backups"}`, `{"borrowed":["vault","key"]}`,
  ].map(tap => `{"tap":` + tap + `,"at":"2027-02-01T14:05:00.000252Z"}`)
  tab = open_tab("/")
  tab.store(:unsent, "drill", `{"entries":[` + saved.join(",") + `]}`)
  tab.reload()
  expect scores(tab) == ["4", "2"] and tab.count(role(:alert)) == 0
  expect tab.texts(css(".score small")) == ["of 12", "of 12"]
  undo(tab)
  tab.reload()
  expect scores(tab) == ["4", "4"]
  tab.click("Log")
  expect tab.texts(css("time")) == ["2:05 PM"; 4]
}

test "every old tap keeps its system, its kind and its time" (older: DrillV1) {
  opened = json.decode<Drill>(json.encode(older))
  expect opened.office == sample_office and opened.entries.size == older.entries.size
  for place, entry in older.entries {
    name = match entry.tap {
      :restored(named) => "{named.label} restored"
      :borrowed(named, item) => "{named.label} {item.name} borrowed"
    }

    expect wording.tap_name(opened.office, opened.entries[place].tap) == name
    expect opened.entries[place].at == entry.at
  }
}
