// Typing her own office, and what that does to the drill.
import test_tabs { BrowserTab, css, open_tab, role, wait }
import ./page_steps {
  borrow, cancel_sheet, open_editor, open_picker, restore, save_office, scores, start_new_drill,
  undo,
}

with test_tabs

const her_text = """
  ERP: SQL, domain controller
  SAN

  Hosts: Core switch , SAN
  Core switch:
  Domain controller: Hosts
  Tape library: Hosts
  SQL: Tape library, TAPE LIBRARY,
  Phones: Core switch
  """

const her_office = """
  SAN
  Core switch
  Hosts: SAN, Core switch
  Domain controller: Hosts
  Tape library: Hosts
  SQL: Tape library
  ERP: Domain controller, SQL
  Phones: Core switch
  """

const her_systems: List<Str> = [
  "SAN", "Core switch", "Hosts", "Domain controller", "Tape library", "SQL", "ERP", "Phones",
]

fn rewired() -> Text {
  her_office.replace("Tape library: Hosts", "Tape library: Hosts, Domain controller")
    + ", Domain controller"
}

fn totals(tab: BrowserTab) -> List<Text> { tab.texts(css(".score small")) }

fn office_in_use(tab: BrowserTab) -> Text {
  open_editor(tab)
  shown = tab.value(css("textarea"))
  tab.click("Cancel")
  shown
}

fn log_of(tab: BrowserTab) -> List<Text> {
  tab.click("Log")
  tab.texts(css(".event, time"))
}

fn her_drill() -> BrowserTab {
  tab = open_tab("/")
  save_office(tab, her_text)
  tab.click("Systems")
  restore(tab, her_systems)
  wait(2m)
  borrow(tab, "Tape library", "Password")
  borrow(tab, "Domain controller", "Key")
  tab
}

test "her office takes the sample's place, in an order in which it can be restored" {
  set_time_limit(120s)
  tab = open_tab("/")
  expect tab.has_text(css(".briefing"), "tap Edit systems on the Log.")
  save_office(tab, her_text)
  expect tab.count(css("dialog, .event")) == 0 and tab.is_disabled(css(".undo"))
  expect (scores(tab), totals(tab)) == (["0", "0"], ["of 8", "of 8"])
  expect tab.count(css(".score:first-child i")) == 8 and tab.count(css(".score:last-child i")) == 8
  expect office_in_use(tab) == her_office
  tab.click("Systems")
  for (numbers, names) in [(".system .callout", ".system h2"), (".part-number", ".part .name")] {
    expect tab.texts(css(numbers)).join(" ") == "1 2 3 4 5 6 7 8"
    expect tab.texts(css(names)) == her_systems.map(name => "{name}")
  }
}

test "her fixes follow her wires, and only the sample's names have examples" {
  set_time_limit(120s)
  tab = her_drill()
  expect scores(tab) == ["8", "4"]
  open_picker(tab, "Phones")
  expect tab.is_visible("e.g. license key")
  cancel_sheet(tab)
  open_picker(tab, "SAN")
  expect tab.is_visible("Key") and not tab.has_text(css("dialog"), "e.g.")
  cancel_sheet(tab)

  tab.click("Fixes")
  shown = tab.texts(css(".summary, .fix h3, .fix p"))
  expect shown == [
    "8 of 8 systems running, and 4 would really have come back. The team borrowed twice.",
    "Tape library: password borrowed once",
    "Seal its passwords in a break-glass envelope held off site.",
    "Strikes out Tape library, SQL and ERP.",
    "Real score after fix 1: 6 of 8.",
    "Domain controller: key borrowed once",
    "Keep spares of its keys in an off-site safe.",
    "Strikes out Domain controller and ERP.",
    "Real score after fixes 1 and 2: 8 of 8.",
  ]

  tab.click("Copy the list")
  expect shown.all(line => (tab.copied() else "").contains(line))
}

test "a forgotten wire changes the scores and the fixes at once, and isn't a tap" {
  set_time_limit(120s)
  tab = her_drill()
  log = log_of(tab)
  wait(5m)
  save_office(tab, rewired())
  expect scores(tab) == ["8", "3"] and tab.count(css(".strike")) == 5
  expect log_of(tab) == log and tab.count(css(".event")) == 10
  tab.click("Fixes")
  expect tab.texts(css(".fix:first-child :is(h3, .loss, .outlook)")) == [
    "Domain controller: key borrowed once",
    "Strikes out Domain controller, Tape library, SQL, ERP and Phones.",
    "Real score after fix 1: 5 of 8.",
  ]

  undo(tab)
  expect tab.is_visible("Took back: Domain controller key borrowed")
  expect scores(tab) == ["8", "5"]
  expect office_in_use(tab) == rewired()
}

test "a system with taps must stay, and they follow it to a new place and spelling" {
  set_time_limit(120s)
  tab = open_tab("/")
  restore(tab, ["Power", "Network", "Phones"])
  borrow(tab, "Vault", "Key")
  without_vault = "Power / Network: Power / Phones: Network"
  save_office(tab, without_vault)
  expect tab.texts(role(:alert)) == ["Vault has taps in this drill, so it must stay."]
  tab.click("Cancel")
  expect (scores(tab), totals(tab)) == (["3", "3"], ["of 12", "of 12"])

  save_office(tab, "Phones: Network, vault / VAULT / Network: Power / Power")
  expect tab.texts(css(".part .name")) == ["VAULT", "Power", "Network", "Phones"]
  expect (scores(tab), totals(tab)) == (["3", "2"], ["of 4", "of 4"])
  tab.click("Fixes")
  expect tab.texts(css(".fix h3")) == ["VAULT: key borrowed once"]
  expect tab.has_text(css(".remedy"), "such as the unseal key")

  undo(tab)
  expect tab.count(css(".notice")) == 1
  save_office(tab, without_vault)
  expect (scores(tab), totals(tab)) == (["3", "3"], ["of 3", "of 3"])
  expect tab.count(css(".notice")) == 0
}

test "a refused Save leaves the office, the drill and her text as they were" {
  set_time_limit(120s)
  tab = open_tab("/")
  restore(tab, ["Power"])
  saved = tab.stored(:unsent, "drill")
  bad_name = "Line 2: a name has 1 to 20 characters, and no comma."
  refused: List<(Text, Text)> = [
    ("\n \n", "List 1 to 20 systems."),
    (List.filled_by(21, place => "S{place}").join("\n"), "List 1 to 20 systems."),
    ("DNS: SNA\nSAN, Hosts", bad_name),
    ("DNS\n: DNS", bad_name),
    ("DNS\nCertificate authority", bad_name),
    ("DNS: SNA\nSAN\n\ndns", "Line 4: dns is already listed."),
    ("SAN: SAN\nHosts: SNA, Swich", "Line 2: SNA isn't listed."),
    (
      "ERP: DNS\nDNS: Hosts\nHosts: SAN, Power\nSAN: DNS\nPower",
      "Line 2: DNS relies on itself, through Hosts and SAN.",
    ),
    ("DNS: dns", "Line 1: DNS relies on itself."),
    ("DNS", "Power has taps in this drill, so it must stay."),
  ]

  open_editor(tab)
  for (typed, sentence) in refused {
    tab.type(css("textarea"), typed)
    tab.click("Save")
    expect tab.texts(role(:alert)) == [sentence] and tab.value(css("textarea")) == typed
    expect (scores(tab), totals(tab)) == (["1", "1"], ["of 12", "of 12"])
    expect tab.stored(:unsent, "drill") == saved
  }

  tab.type(css("textarea"), "Power\nSystème téléphonique")
  tab.click("Save")
  expect tab.texts(css(".part .name")) == ["Power", "Système téléphonique"]
}

test "her office outlasts a reload and a new drill, and the sample returns only when it's saved" {
  set_time_limit(120s)
  first_visit = open_tab("/", browser: "another phone")
  tab = her_drill()
  save_office(tab, rewired())
  undo(tab)
  tab.reload()
  expect (scores(tab), totals(tab)) == (["8", "5"], ["of 8", "of 8"])
  start_new_drill(tab)
  tab.reload()
  expect (scores(tab), totals(tab)) == (["0", "0"], ["of 8", "of 8"])

  for label in ["Log", "Edit systems", "Use the sample office", "Cancel"] { tab.click(label) }
  expect office_in_use(tab) == rewired()
  for label in ["Edit systems", "Use the sample office", "Save", "Systems"] { tab.click(label) }
  expect tab.screen() == first_visit.screen() and tab.count(css(".wire")) == 15
  expect office_in_use(tab) == office_in_use(first_visit)
  for place in 1..=12 {
    symbol = css(".part:nth-child({place} of .part) .symbol")
    expect tab.attribute(symbol, "d") == first_visit.attribute(symbol, "d")
  }

  tab.click("Systems")
  open_picker(tab, "Web shop")
  expect tab.is_visible("e.g. TLS key")
}

test "a mistyped colon is refused with her text kept, and once it's mended the wire counts" {
  tab = open_tab("/")
  open_editor(tab)
  for typed in ["SAN\nHosts; SAN", "SAN\nHosts：SAN", "SAN\nHosts；SAN"] {
    tab.type(css("textarea"), typed)
    tab.click("Save")
    expect tab.texts(role(:alert)) == ["Line 2: use a plain colon (:) after the name."]
    expect tab.value(css("textarea")) == typed and totals(tab) == ["of 12", "of 12"]
  }

  tab.type(css("textarea"), "SAN\nHosts: SAN")
  for label in ["Save", "Systems"] { tab.click(label) }
  restore(tab, ["SAN", "Hosts"])
  borrow(tab, "SAN", "Key")
  expect scores(tab) == ["2", "0"]
}

test "an office that was saved with a name that's now refused still opens, with its taps" {
  (san, hosts) = (`{"name_key":"san"}`, `{"name_key":"hosts; san"}`)
  listings = `[{"label":"SAN","needs":[]},{"label":"Hosts; SAN","needs":[]}]`
  office = `{"systems":[` + "{san},{hosts}" + `],"listings":` + listings + `}`
  taps = [san, hosts].map(it => `{"tap":{"restored":` + it + `},"at":"2027-01-08T14:44:21.947Z"}`)
  saved = `{"stet_version":2,"office":` + office + `,"entries":[` + taps.join(",") + `]}`
  tab = open_tab("/")
  tab.store(:unsent, "drill", saved)
  tab.reload()
  expect tab.texts(css(".system h2")) == ["SAN", "Hosts; SAN"]
  expect scores(tab) == ["2", "2"] and tab.count(role(:alert)) == 0
  start_new_drill(tab)
  save_office(tab, "SAN / Hosts: SAN")
  expect office_in_use(tab) == "SAN\nHosts: SAN"
}
