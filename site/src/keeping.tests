// A page test's Back always loads the page again, so the scripts in test/ cover the rest.
import test_tabs { BrowserTab, open_tab, wait }
import ./steps { decide, friends, listed }

with test_tabs

fn note_keys(tab: BrowserTab) -> List<Text> {
  tab.stored_keys(:local).filter(key => key.starts_with("game/"))
}

test "notes are cleared away after a day, and a tab that's still open keeps its game" {
  tab = friends("313")
  decide(tab, 1, "Over")
  early = note_keys(tab)
  wait(23h)
  expect note_keys(open_tab("/")).size == early.size + 1
  wait(2h)
  late = note_keys(open_tab("/"))
  expect late.size == 2 and not late.any(key => early.has(key))
  tab.reload()
  expect listed(tab) == ["1. Knot put crossing 1 over."]
}
