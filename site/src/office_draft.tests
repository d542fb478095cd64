// What becomes of text that she has typed in the editor and hasn't saved.
import random
import test_tabs { BrowserTab, css, open_tab }
import ./office_text { text_of }
import ./page_steps { open_editor, restore, save_office, start_new_drill }
import ./sample { sample_office }

with test_tabs

const unsaved = "These changes aren't saved yet."

// The phone's Back button asks a dialog to close just as this does.
fn press_back(tab: BrowserTab) {
  tab.press_in("Cancel", "escape")
  expect tab.count(css("dialog")) == 0
}

// What the box has, and whether it says that's unsaved.
fn reopen(tab: BrowserTab) -> (Text, Bool) {
  open_editor(tab)
  (tab.value(css("textarea")), tab.is_visible(unsaved))
}

test "Back saves nothing, and the box reopens with her text until she saves it" {
  tab = open_tab("/")
  open_editor(tab)
  tab.type(css("textarea"), "SAN\nHosts: SAN")
  press_back(tab)
  expect tab.count(css(".part")) == 12
  tab.click("Fixes")
  expect reopen(tab) == ("SAN\nHosts: SAN", true)
  tab.click("Save")
  expect tab.count(css(".part")) == 2
  expect reopen(tab) == ("SAN\nHosts: SAN", false)
}

test "an edit in another tab, while the box is open, isn't taken for a change of hers" {
  (tab, other) = (open_tab("/"), open_tab("/"))
  open_editor(tab)
  save_office(other, "SAN")
  press_back(tab)
  expect reopen(tab) == ("SAN", false)
}

test "Cancel drops her text, and Back with no change leaves none" {
  tab = open_tab("/")
  open_editor(tab)
  tab.type(css("textarea"), "SAN")
  press_back(tab)
  expect reopen(tab) == ("SAN", true)
  tab.click("Cancel")
  expect reopen(tab) == (text_of(sample_office), false)
  press_back(tab)
  expect reopen(tab) == (text_of(sample_office), false)
}

test "only text that Back has kept is called unsaved, and only while it differs from the office" {
  tab = open_tab("/")
  save_office(tab, "SAN")
  open_editor(tab)
  tab.type(css("textarea"), "DNS")
  expect not tab.is_visible(unsaved)
  press_back(tab)
  expect reopen(tab) == ("DNS", true)
  tab.type(css("textarea"), "SAN")
  expect not tab.is_visible(unsaved)
  tab.type(css("textarea"), "san")
  expect tab.is_visible(unsaved)
  press_back(tab)
  tab.reload()
  expect reopen(tab) == ("SAN", false)
}

type Typing = nothing | an_office | a_refused_office | the_saved_office | the_sample
type Leaving = back | cancel | save | reload
type Errand = stay | visit_fixes | new_drill | edit_in_another_tab

const offices: List<Text> = ["SAN", "SAN\nHosts: SAN", "DNS\nSAN: DNS"]

test "however she leaves the box and whatever she does next, only Cancel, Save or a reload drops it" {
  set_time_limit(120s)
  var dice = random.new(each(1, 2, 3))
  (tab, other) = (open_tab("/"), open_tab("/"))
  var saved = copy offices[0], kept: Text? = none
  save_office(tab, saved)
  for _ in 0..30 {
    var typed = kept else saved
    expect reopen(tab) == (typed, typed != saved)
    typing = Typing.all[dice.below(Typing.all.size)]
    typed = match typing {
      :nothing => typed
      :an_office => offices[dice.below(3)]
      :a_refused_office => "SAN: SNA"
      :the_saved_office => saved
      :the_sample => text_of(sample_office)
    }

    match typing {
      :nothing => {}
      :the_sample => tab.click("Use the sample office")
      else => tab.type(css("textarea"), typed)
    }

    kept = none
    leaving = if dice.below(2) == 0 { Leaving.back } else { Leaving.all[dice.below(4)] }
    match leaving {
      :cancel => tab.click("Cancel")
      :reload => tab.reload()
      :save if typed != "SAN: SNA" => {
        tab.click("Save")
        saved = typed
      }
      :save | :back => {
        if leaving == :save { tab.click("Save") }
        press_back(tab)
        if typed != saved { kept = typed }
      }
    }

    expect tab.count(css(".part")) == saved.lines().size
    match Errand.all[dice.below(Errand.all.size)] {
      :stay => {}
      :visit_fixes => tab.click("Fixes")
      :new_drill => {
        tab.click("Systems")
        restore(tab, [tab.texts(css(".system h2"))[0]])
        start_new_drill(tab)
      }
      :edit_in_another_tab => {
        saved = offices[dice.below(3)]
        save_office(other, saved)
      }
    }
  }
}
