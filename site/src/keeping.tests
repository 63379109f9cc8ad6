// Keeping a game through a reload. A page test's Back always loads the page again, so the scripts
// in test/ cover Back and Forward.
import test_tabs { BrowserTab, css, open_tab, role, wait }
import ./steps {
  decide, dial_lines, friends, listed, lock, open_board, open_count, play_out_carelessly, score,
}

with test_tabs

fn decided_pegs(tab: BrowserTab) -> List<Text> {
  pegs = List.filled_by(tab.count(css(".peg")), at => css(".peg.decided:nth-child({at + 1})"))
  pegs.filter(peg => tab.count(peg) == 1).map(peg => tab.name_of(peg))
}

fn with_lock_standing() -> BrowserTab {
  tab = friends("313")
  decide(tab, 1, "Over")
  lock(tab, 4)
  decide(tab, 2, "Under")
  tab
}

test "a reload keeps the crossings, the turn, the locks and what can be taken back" {
  tab = with_lock_standing()
  tab.reload()
  expect open_count(tab) == 5 and tab.is_disabled("Crossing 4, locked")
  expect dial_lines(tab) == ["Knot’s turn", "Circle put crossing 2 under, and locked crossing 4."]
  expect tab.texts(css(".players small")) == ["Lock unused", "Lock used"]

  tab.click("Take back")
  expect open_count(tab) == 6 and dial_lines(tab)[0] == "Circle’s turn"
  expect tab.texts(css(".players small")) == ["Lock unused", "Lock unused"]

  tab.reload()
  tab.click("Take back")
  expect open_count(tab) == 7 and tab.is_disabled("Take back")
}

test "a save with practice, help and a switch is resumed, and written back unchanged" {
  saved = `{"board":"313","setup":{"side":"knot","rival":"sharp","size":"small","starter":"you"},"turns":[{"at":0,"way":"over"},{"at":1,"way":"over"},{"at":2,"way":"over","lock":6},{"at":3,"way":"under"}],"rivals":["gentle","gentle","sharp","sharp"],"is_helped":true,"practice_from":2}`
  tab = open_tab("/?board=313")
  tab.store(:session, "game", saved)
  tab.reload()
  expect tab.is_visible("Practice") and tab.attribute("Sharp", "aria-pressed") == "true"
  expect listed(tab).size == 4
  expect listed(tab)[2] == "3. You put crossing 3 over, and locked crossing 7."
  expect tab.stored(:session, "game") == saved
  tab.click("Take back")
  expect listed(tab).size == 2 and tab.is_disabled("Take back")
}

test "the page takes a turn that a reload interrupted, once" {
  tab = open_board("313", ["Sharp"])
  decide(tab, 1, "Over")
  tab.reload()
  expect dial_lines(tab)[0] == "The page’s turn"
  wait(5s)
  expect open_count(tab) == 5

  before = tab.screen()
  tab.reload()
  wait(5s)
  expect tab.screen() == before
  tab.click("Take back")
  expect open_count(tab) == 7
}

test "each tab keeps its own game" {
  (first, second) = (friends("313"), open_tab("/?board=313"))
  decide(first, 1, "Over")
  decide(second, 7, "Under")
  first.reload()
  second.reload()
  expect decided_pegs(first) == ["Crossing 1, over"]
    and decided_pegs(second) == ["Crossing 7, under"]
  expect open_count(open_tab("/?board=313")) == 7

  first.visit("/?board=21132")
  expect open_count(first) == 9
}

test "going to another board, or to none, abandons the game" {
  tab = with_lock_standing()
  tab.visit(each("/", "/?board=2122", "/?board=4113"))
  expect decided_pegs(tab) == []
  tab.visit("/?board=313")
  expect open_count(tab) == 7
}

test "a game keeps its players, even before its first turn, whatever another tab chooses" {
  tab = open_board("313", ["Sharp", "A plain circle"])
  _ = friends("2122")
  tab.reload()
  tab.click("New game")
  expect tab.texts(css("dialog [aria-pressed=true]")) == ["A plain circle", "Sharp", "9", "You"]
}

test "a new game replaces the saved one" {
  tab = with_lock_standing()
  tab.click("New game")
  tab.click("Lay out the cord")
  decide(tab, 9, "Under")
  tab.reload()
  expect decided_pegs(tab) == ["Crossing 9, under"]
}

test "a finished game starts afresh, and isn't counted again" {
  tab = open_board("313", ["Sharp", "Your opponent"])
  play_out_carelessly(tab)
  tab.reload()
  expect open_count(tab) == 7
  wait(5s)
  tab.reload()
  expect score(tab) == "Against the page: 0 won, 1 lost"
}

test "a saved game that's nonsense or unfair is dropped, and nothing else is" {
  tab = with_lock_standing()
  tab.store(:local, "record", `{"wins":3,"losses":5,"tied":["stevedore"]}`)
  text = tab.stored(:session, "game") else panic("it's been saved")

  // The same edit is taken if it names a crossing that isn't locked.
  tab.store(:session, "game", text.replace("}]", `},{"at":4,"way":"over"}]`))
  tab.reload()
  expect open_count(tab) == 4

  damaged = each(
    "nonsense",
    text.replace("}]", `},{"at":3,"way":"over"}]`),
    text.replace("under", "through"),
    text.replace("313", "4113"),
  )
  tab.store(:session, "game", damaged)
  tab.reload()
  expect open_count(tab) == 7 and tab.address().ends_with("=313") and tab.is_disabled("Take back")
  expect tab.texts(css(".tally, .tied p")) == ["Against the page: 3 won, 5 lost", "6₁ stevedore"]
  expect tab.stored_keys(:session) == ["game", "game_label"]
}

test "when a turn can't be saved, play goes on, and no older position comes back" {
  tab = with_lock_standing()
  tab.set_storage_full(true)
  decide(tab, 3, "Over")
  expect open_count(tab) == 4
  expect tab.has_text(role(:alert), "couldn't be saved")
  tab.reload()
  expect open_count(tab) == 7
}

fn note_keys(tab: BrowserTab) -> List<Text> {
  tab.stored_keys(:local).filter(key => key.starts_with("game/"))
}

test "notes are cleared away after a day, and a tab that's still open keeps its game" {
  tab = friends("313")
  decide(tab, 1, "Over")
  early = note_keys(tab)
  wait(23h)
  expect note_keys(open_tab("/")).size == early.size + 1
  wait(2h)
  late = note_keys(open_tab("/"))
  expect late.size == 2 and not late.any(key => early.has(key))
  tab.reload()
  expect listed(tab) == ["1. Knot put crossing 1 over."]
}
