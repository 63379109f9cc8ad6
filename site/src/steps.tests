// Steps and questions that the page tests share.
import test_tabs { BrowserTab, css, open_blank_tab, open_tab, role, wait }
import ./game { Game, Side, Turn }
import ./model
import ./samples { board_named }

// Opens a board, after pressing these buttons in the New game form.
pub fn open_board(code: Str, choices: [Str]) -> BrowserTab {
  tab = open_tab("/")
  choose(tab, code, choices)
  tab
}

fn choose(tab: BrowserTab, code: Str, choices: [Str]) {
  tab.click("New game")
  for choice in choices { tab.click(role(:button, choice)) }
  tab.click("Lay out the cord")
  tab.visit("/?board={code}")
}

pub fn friends(code: Str) -> BrowserTab { open_board(code, ["A friend"]) }

pub fn decide(tab: BrowserTab, crossing: Int, way: Str) {
  tab.click("Crossing {crossing}")
  tab.click(way)
}

pub fn lock(tab: BrowserTab, crossing: Int) {
  tab.click("Crossing {crossing}")
  tab.click("Lock it")
}

// Decides the crossings in order, from letters such as "oou".
pub fn decide_all(tab: BrowserTab, ways: Str) {
  for at, letter in ways.bytes {
    decide(tab, at + 1, if letter == 'o' { "Over" } else { "Under" })
  }
}

// Answers each of the page's turns by putting the first free crossing over.
pub fn play_out_carelessly(tab: BrowserTab) {
  wait(1s)
  while open_count(tab) > 0 {
    tab.click("Crossing {tab.texts(css(".peg:enabled"))[0]}")
    tab.click("Over")
    wait(1s)
  }
}

// Reads a sentence such as "The page put crossing 3 over, and locked crossing 5."
pub fn reported_turn(tab: BrowserTab) -> Turn {
  sentence = dial_lines(tab)[1]
  numbers = sentence.replace(".", "").words().list().filter_map(word => word.to_int())
  Turn {
    at: numbers[0] - 1,
    way: if sentence.contains("over") { :over } else { :under },
    lock: numbers.get(1).map(number => number - 1),
  }
}

pub fn enter(tab: BrowserTab, turn: Turn) {
  if turn.lock is some(at) { lock(tab, at + 1) }
  decide(tab, turn.at + 1, turn.way.label)
}

pub fn opening(tab: BrowserTab, side: Side = :knot) -> Game {
  model.opening(board_named(tab.address().cut('=').1 else ""), side)
}

// Takes a turn that the model says wins, and returns the game after any answer to it.
pub fn play_well(tab: BrowserTab, game: Game) -> Game {
  turn = game.legal_turns().first_where(it => not model.mover_wins(game.after(it)))
    else panic("it's lost")
  enter(tab, turn)
  wait(1s)
  next = game.after(turn)
  if next.is_over() { next } else { next.after(reported_turn(tab)) }
}

pub fn win(tab: BrowserTab, from: Game) {
  var game = from
  while not game.is_over() { game = play_well(tab, game) }
  tab.click("Skip")
  expect tab.is_visible("You win.")
}

pub fn hint_shown(tab: BrowserTab) -> Text {
  [line] = tab.texts(css(".aids p")) else panic("there's one line for a hint")
  line
}

pub fn ask_for_hint(tab: BrowserTab) -> Text {
  tab.click("Hint")
  hint_shown(tab)
}

// Follows each hint to the end of the game.
pub fn follow_hints(tab: BrowserTab) {
  while open_count(tab) > 0 {
    hint = ask_for_hint(tab)
    numbers = hint.words().list().filter_map(word => word.to_int())
    if numbers.size == 2 { lock(tab, numbers[0]) }
    decide(tab, numbers[numbers.size - 1], if hint.ends_with("over.") { "Over" } else { "Under" })
    wait(1s)
  }
}

pub fn score(tab: BrowserTab) -> Text { tab.texts(css(".tally")).join("") }

// The heading and the sentences in the middle of the ring.
pub fn dial_lines(tab: BrowserTab) -> List<Text> { tab.texts(css(".dial h2, .dial p")) }

pub fn open_count(tab: BrowserTab) -> Int { tab.count(css(".peg:not(.decided)")) }

pub fn listed(tab: BrowserTab) -> List<Text> { tab.texts(css(".turns li")) }

pub fn skip_and_look_back(tab: BrowserTab) {
  tab.click("Skip")
  tab.click("Look back")
}

pub fn pick_turn(tab: BrowserTab, number: Int) {
  tab.click(css(".turns li:nth-child({number}) button"))
}

pub fn summary(tab: BrowserTab) -> Text { tab.texts(css(".summary h2")).join("") }

// The turns that the list marks, each with its better turn, as in "3: put crossing 4 over."
pub fn slips(tab: BrowserTab) -> List<Text> {
  listed(tab).filter_map(row => "{row.cut('.').0}: {try row.cut_text("A slip. Better: ").1}")
}

// Opens a board on a touch screen, after pressing these buttons in the New game form.
pub fn on_touch_screen(width: Int, height: Int, code: Str, choices: [Str]) -> BrowserTab {
  tab = open_blank_tab()
  tab.add_touch_screen()
  tab.resize(width, height)
  tab.visit("/")
  choose(tab, code, choices)
  tab
}
