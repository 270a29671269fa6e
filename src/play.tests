// Plays the game and a plain model of it with the same keys, and compares their state and the
// screen.
import extra/term_ui as ui
import extra/tui { Frame }
import /test/keys { Key, pasted }
import ./app { App, Screen }
import ./files { game_in }
import ./merge { merged }
import ./moves
import ./packing { Item, Letter, letters, spelled }
import ./picture { expect_truthful }
import ./plain
import ./view

// One for each move. moves.tests confirms their lengths.
const perfect_loads: List<Text> = [
  "stablamep", "kepladttler", "hospladdnter", "bclankoshedet", "chervasete", "bamsclockaet",
  "stcellolyreol", "fpstlaptopldersk", "taboplatesteacupr", "cameradiolanternt",
  "fporstemirrornamentit", "blafernscakettle",
]

// Unlike the game, the model remembers every load that was sent, and the whole cargo and cursor
// from before each change.
data Page {
  cargo: List<Letter> = [],
  cursor: Size = 0,
  sent: List<List<Letter>> = [],
  earlier: List<(List<Letter>, Size)> = [],
  last_saved: List<Letter> = [],  // or else started with
  has_failed_to_save: Bool = false,
}

// The model's file holds every load that any window has saved, the earliest first.
data Archive { pages: List<Page>, current: Size = 0 }

data Model {
  pages: List<Page>,
  current: Size = 0,
  screen: Screen = :packing,
  has_quit: Bool = false,
  archive: Archive,
  is_disk_full: Bool = false,
  has_notice: Bool = false,
}

fn Page.is_to_be_written(self) -> Bool { @cargo != @last_saved or @has_failed_to_save }

fn Model.save(edit self) {
  if @is_disk_full { @fail_to_save() } else { @write_archive() }
}

// The file is left as it was, and each cargo that should have been written is still owed.
fn Model.fail_to_save(edit self) {
  @has_notice = true
  for edit page in @pages {
    if page.is_to_be_written() { page.has_failed_to_save = true }
  }
}

fn Model.write_archive(edit self) {
  @has_notice = false
  @archive.current = @current
  for number in 0..@pages.size {
    edit page = @pages[number]
    edit in_file = @archive.pages[number]
    for load in page.sent { in_file.sent.push_unique(load) }
    if page.is_to_be_written() {
      (in_file.cargo, in_file.cursor) = (page.cargo, page.cargo.size)
      (page.last_saved, page.has_failed_to_save) = (page.cargo, false)
    }
  }
}

fn Page.best(self) -> List<Letter>? { copy @sent.min_by(load => load.size) }

fn Model.items(self) -> List<Item> { moves.all[@current].mira + moves.all[@current].theo }

fn Model.missing(self) -> List<Item> {
  @items().filter(item => not plain.holds(@pages[@current].cargo, item))
}

fn Model.type_letter(edit self, letter: Letter) {
  if @screen is :menu and letter == 'q' { @has_quit = true }
  @insert([letter])
}

fn Model.insert(edit self, word: [Letter]) {
  if word.is_empty() or @screen is not :packing | :refused { return }
  edit page = @pages[@current]
  page.earlier.push((page.cargo, page.cursor))
  for letter in word {
    page.cargo.insert(page.cursor, letter)
    page.cursor += 1
  }

  @screen = :packing
}

fn Model.press(edit self, key: Key) {
  (number, screen, was) = (@current, @screen, copy @pages[@current])
  @obey(key)
  if @pages[number].cargo != was.cargo and key is not :undo {
    @pages[number].earlier.push((was.cargo, was.cursor))
  }

  has_gone_on = key is :enter and screen is :receipt | :answer
  if has_gone_on or (@screen != screen and @screen is :receipt | :menu) { @save() }
}

fn Model.obey(edit self, key: Key) {
  last = @pages.size - 1
  match (@screen, key) {
    (:packing | :refused | :receipt | :answer, :undo) => {
      edit page = @pages[@current]
      (page.cargo, page.cursor) = page.earlier.pop() else return
      @screen = :packing
    }
    (:packing | :refused, :enter) => if @missing().is_empty() {
      edit page = @pages[@current]
      page.sent.push(page.cargo)
      @screen = :receipt
    } else {
      @screen = :refused
    }
    (:packing | :refused, :escape) => @screen = :menu
    (:packing | :refused, :up | :down | :question) => {}
    (:packing | :refused, :recall) => if @pages[@current].best() is some(best) {
      (@pages[@current].cargo, @pages[@current].cursor) = (best, best.size)
      @screen = :packing
    }
    (:packing | :refused, _) => {
      @pages[@current].change(key)
      @screen = :packing
    }
    (:receipt, :question) => @screen = :answer
    (:receipt | :answer, :enter) if @current == last => @screen = :menu
    (:receipt | :answer, :enter) => (@current, @screen) = (@current + 1, :packing)
    (:receipt | :answer, :escape) | (:menu, :enter | :escape) => @screen = :packing
    (:menu, :up) => @current = max(@current - 1, 0)
    (:menu, :down) => @current = min(@current + 1, last)
    (:menu, :home) => @current = 0
    (:menu, :end) => @current = last
    else => {}
  }
}

fn Page.change(edit self, key: Key) {
  match key {
    :backspace if @cursor > 0 => {
      @cursor -= 1
      _ = @cargo.remove(@cursor)
    }
    :delete if @cursor < @cargo.size => _ = @cargo.remove(@cursor)
    :clear => (@cargo, @cursor) = ([], 0)
    :left => @cursor = max(@cursor - 1, 0)
    :right => @cursor = min(@cursor + 1, @cargo.size)
    :home => @cursor = 0
    :end => @cursor = @cargo.size
    else => {}
  }
}

data Game { app: App, session: ui.Session, model: Model, file: Text }

fn Game.new() -> Game {
  Game.open("", Archive { pages: List.filled(moves.all.size, Page {}) })
}

fn Game.open(file: Str, archive: Archive) -> Game {
  pages = archive.pages.map(page => Page { ..page, last_saved: page.cargo })
  model = Model { pages, current: archive.current, archive }
  Game { app: App.new(game_in(file)), session: ui.Session.new((80, 24)), model, file }
}

// Stands in for the disk. machine.tests runs the real saves.
fn save_if_due(edit app: App, edit file: Text, is_disk_full: Bool) {
  if app.saves.status is not :due { return }
  if is_disk_full { return app.record_save("the disk is full") }
  file = merged(app, game_in(file)).text()
  app.record_save(none)
}

fn Game.type_in(edit self, word: [Letter]) {
  @session.send_keys(spelled(word), uses_alt: false)
  for letter in word { @model.type_letter(letter) }
}

// Only the letters count, and only while packing. So a pasted q or line break isn't a key.
fn Game.paste(edit self, word: [Letter]) {
  @session.send_keys(pasted("{spelled(word).upper_ascii()}?\r"), uses_alt: false)
  @model.insert(word)
}

fn Game.press(edit self, keys: [Key]) {
  for key in keys { @press_as(key, key.spellings[0]) }
}

fn Game.press_as(edit self, key: Key, spelling: Str) {
  @session.send_keys(spelling, uses_alt: false)
  @model.press(key)
}

fn Game.expect_agreement(edit self) {
  edit app = @app
  edit file = @file
  is_disk_full = @model.is_disk_full
  frame = @session.render((edit provider) => with ui.View = edit provider {
    save_if_due(edit app, edit file, is_disk_full)
    view.show(edit app)
  })

  expect @session.has_quit() == @model.has_quit
  expect app.current == @model.current and app.screen == @model.screen
  for number, page in @model.pages {
    puzzle = app.puzzles[number]
    expect puzzle.line.letters == page.cargo and puzzle.line.cursor == page.cursor
    expect puzzle.trip.best == page.best()
  }

  in_file = game_in(file)
  expect in_file.current == @model.archive.current
  for number, page in @model.archive.pages {
    expect in_file.moves[number].cargo == page.cargo and in_file.moves[number].best == page.best()
  }

  if not @model.has_quit { @model.expect_screen(frame) }
}

fn target_of(number: Size) -> Size { perfect_loads[number].size }

fn Model.expect_screen(self, frame: Frame) {
  page = @pages[@current]
  text = frame.text()
  if @screen is not :receipt { expect not text.contains("Shortest possible") }
  if @screen is not :answer { @expect_no_spoiler(text) }
  is_cramped = frame.columns < 48 or frame.rows < 17
  if frame.columns >= 25 and frame.rows >= 1 {  // That's room for the message and the margins.
    expect text.contains("Make the window larger.") == (is_cramped and @screen is not :menu)
  }

  if is_cramped { return expect_no_van(text) }

  (move, target) = (moves.all[@current], target_of(@current))
  match @screen {
    :packing | :refused => expect_truthful(frame, move, page.cargo, target, page.cursor)
    :receipt => expect_truthful(frame, move, page.cargo, target, cursor: none)
    :answer => {
      (_, some(rest)) = text.cut_text("A shortest load") else panic("there's no answer")
      answer = letters(rest.lines()[0].trim())
      expect answer.size == target and @items().all(item => plain.holds(answer, item))
      expect_truthful(frame, move, answer, target, cursor: none)
    }
    :menu => expect_no_van(text)
  }

  // A smaller window may cut a line short.
  if frame.columns >= 80 and frame.rows >= 24 {
    shown = text.lines().map(line => line.words().list().join(" "))
    for line in @wanted_lines() { expect shown.has(line) }
    can_recall = @screen is :packing | :refused and page.best() is not none
    expect text.contains("restore best") == can_recall
    expect text.contains("ctrl+z undo") == (@screen is not :menu and not page.earlier.is_empty())
    expect not shown[shown.size - 1].contains("…")
    expect shown.has("Not saved: the disk is full") == @has_notice
  }
}

// The van's letters have spaces between them, so a word that holds everything isn't the player's.
fn Model.expect_no_spoiler(self, text: Str) {
  expect not text.contains("A shortest load")
  items = @items()
  for word in text.words() {
    load = word.bytes.filter_map(byte => Letter.of(byte.lower_ascii()))
    expect not items.all(item => plain.holds(load, item))
  }
}

fn expect_no_van(text: Str) { expect not text.contains("▲ Mira") }

// The lines that have numbers or names in them, with one space between their words.
fn Model.wanted_lines(self) -> List<Text> {
  title = "{@current + 1}/12 {moves.all[@current].title} One Van for Both Households"
  missing = @missing().map(item => spelled(item.word)).join(", ")
  match @screen {
    :packing => [title, @status()]
    :refused => [title, "Wait! Still on the curb: {missing}"]
    :receipt => [title, @status()] + @receipt_lines()
    :answer => [title] + @answer_lines()
    :menu => @menu_lines()
  }
}

fn Model.status(self) -> Text {
  page = @pages[@current]
  packed = "Packed {@items().size - @missing().size} of {@items().size}"
  best = if page.best() is some(load) { " Your best {load.size}" } else { "" }
  "{packed} Letters {page.cargo.size} Target {target_of(@current)}{best}"
}

fn Model.receipt_lines(self) -> List<Text> {
  (size, target) = (@pages[@current].cargo.size, target_of(@current))
  unshared = @items().sum(item => item.word.size)
  var lines: List<Text> = [
    match size - target {
      0 => "★ A perfect load! No shorter one exists."
      1 => "So close! Everything arrived, with 1 letter too many."
      2..=4 => "Snug. Everything arrived, with {size - target} letters too many."
      else => "The driver is delighted: {size - target} letters too many."
    },
    "Shortest possible {target} {"■".repeat(target)}",
    "With no sharing {unshared} {"■".repeat(unshared)}",
  ]

  if size <= 50 { lines.push("Your load {size} {"■".repeat(size)}") }  // A longer bar may not fit.
  lines
}

fn Model.answer_lines(self) -> List<Text> {
  cargo = @pages[@current].cargo
  if cargo.size <= 61 { ["Your load {spelled(cargo)}"] } else { [] }  // A longer one is cut short.
}

fn Model.menu_lines(self) -> List<Text> {
  var lines = List<Text>(), made = 0, perfect = 0, paid = 0
  for number, page in @pages {
    target = target_of(number)
    var line = "{number + 1} {moves.all[number].title} {target}"
    if page.best() is some(best) {
      line += if best.size == target { " {target} ★" } else { " {best.size} +{best.size - target}" }
      made += 1
      paid += best.size
      if best.size == target { perfect += 1 }
    }

    lines.push(line)
  }

  lines.push(
    if made < 12 {
      "{made} of 12 moves made, {perfect} of them perfect."
    } else if perfect < 12 {
      "Mira and Theo are home, for {paid} letters. It can be done in 167."
    } else {
      "Mira and Theo are home, for 167 letters. Nobody could have paid less."
    }
  )

  lines
}

// Single keys would seldom fill a van, so some steps take several.
type Step =
  | key(Key)
  | letter(Letter)
  | word(u8)
  | paste_word(u8)
  | send_perfect(spare: Spare)
  | send_unshared
  | undo(Times)
  | choose_next
  | choose_previous
  | resize(Columns, Rows)

type Times = Int where 1 <= it <= 20
type Spare = Int where 0 <= it <= 3
type Columns = Int where 0 <= it <= 120
type Rows = Int where 0 <= it <= 40
type Steps = List<Step> where it.size <= 40

fn Game.take_step(edit self, step: Step) {
  items = @model.items()
  match step {
    :key(key) => @press([key])
    :letter(letter) => @type_in([letter])
    :word(choice) => @type_in(items[choice % items.size].word)
    :paste_word(choice) => @paste(items[choice % items.size].word)
    :send_perfect(spare) => @send(letters(perfect_loads[@model.current] + "x".repeat(spare)))
    :send_unshared => @send(items.flat_map(item => copy item.word))
    :undo(times) => @press(List.filled(times, Key.undo))
    :choose_next => @choose(:down)
    :choose_previous => @choose(:up)
    :resize(columns, rows) => @session.resize((columns, rows))
  }
}

fn Game.return_to_packing(edit self) {
  if @model.screen is not :packing | :refused { @press([:escape]) }
}

fn Game.send(edit self, load: [Letter]) {
  @return_to_packing()
  @press([:clear])
  @type_in(load)
  @press([:enter])
}

fn Game.choose(edit self, direction: Key) {
  @return_to_packing()
  @press([:escape, direction, :enter])
}

test "whatever is pressed, each best result is the shortest load that was sent on that move" (
  steps: Steps,
) {
  var game = Game.new()
  for step in steps {
    game.take_step(step)
    game.expect_agreement()
    if game.model.has_quit { return }
  }
}

type Turn = play(Step) | switch_window | crash | fill_or_free_disk
type Turns = List<Turn> where it.size <= 30

fn play_in_two_windows(turns: [Turn]) {
  var game = Game.new(), other = copy game
  for turn in turns {
    match turn {
      :play(step) => game.take_step(step)
      :switch_window => {
        (other.file, other.model.archive) = (game.file, game.model.archive)
        swap(edit game, edit other)
      }
      :crash => game = Game.open(game.file, game.model.archive)
      :fill_or_free_disk => game.model.is_disk_full = not game.model.is_disk_full
    }

    game.expect_agreement()
    if game.model.has_quit { return }
  }
}

test "two windows on one file follow the rules, through crashes and a full disk" (turns: Turns) {
  play_in_two_windows(turns)
}

// With so few kinds of edit, a cargo often comes back to the letters that it had.
type Slip = type_x | erase | clear | take_back | save | save_on_full_disk | save_and_switch
type Slips = List<Slip> where it.size <= 16

fn turns_for(slip: Slip) -> List<Turn> {
  menu = Turn.play(:key(:escape))
  match slip {
    :type_x => [:play(:letter('x'))]
    :erase => [:play(:key(:backspace))]
    :clear => [:play(:key(:clear))]
    :take_back => [:play(:key(:undo))]
    :save => [menu, menu]
    :save_on_full_disk => [:fill_or_free_disk, menu, menu, :fill_or_free_disk]
    :save_and_switch => [menu, menu, :switch_window]
  }
}

test "it's the letters that decide whether a cargo is written, however they came about" (
  slips: Slips,
) {
  theirs: List<Turn> = [:play(:word(0))] + turns_for(:save_and_switch)
  play_in_two_windows(theirs + slips.flat_map(turns_for) + turns_for(:save))
}

test "every key does what it should on every screen, of the first move, a middle one and the last" {
  var game = Game.new()
  for _ in 0..each(0, 5, 11) { game.choose(:down) }
  game.take_step(:send_perfect(1))
  screen = each(Screen.all)
  match screen {
    :packing => game.press([:escape, :left, :left])
    :refused => game.press([:escape, :home, :delete, :right, :enter])
    :receipt => {}
    :answer => game.press([:question])
    :menu => game.press([:escape, :escape])
  }

  game.expect_agreement()
  expect game.app.screen == screen
  for key in Key.all {
    for spelling in key.spellings {
      var next = copy game
      next.press_as(key, spelling)
      next.expect_agreement()
    }
  }

  for letter in letters("aq") {
    var next = copy game
    next.type_in([letter])
    next.expect_agreement()
  }

  for word in ["", "quilt"] {
    var next = copy game
    next.paste(letters(word))
    next.expect_agreement()
  }
}

test "a whole game adds up, move by move" {
  var game = Game.new()
  most_spare = each(0, 3)
  for number in 0..moves.all.size {
    for step in [Step.send_unshared, :send_perfect(number % (most_spare + 1)), :key(:question)] {
      game.take_step(step)
      game.expect_agreement()
    }

    game.press([:enter])
    game.expect_agreement()
  }

  expect game.app.screen is :menu
}

test "a worse load gets its own receipt, and going on leaves the next move as it was" {
  var game = Game.new()
  game.choose(:down)
  game.send(letters("kettleladleplatter".repeat(2)))
  steps: List<Step> = [
    :choose_previous,
    :send_perfect(0),
    :send_unshared,
    :key(:question),
    :key(:enter),
    :key(:escape),
  ]

  for step in steps {
    game.take_step(step)
    game.expect_agreement()
  }

  expect game.app.puzzles[..2].map(puzzle => puzzle.trip.best?.size else 0) == [9, 36]
}

test "the van is drawn from 48 by 17 up, and the keys work in any window" {
  var game = Game.new()
  (columns, rows) = each((0, 0), (1, 1), (47, 17), (48, 16), (120, 16), (48, 17))
  game.take_step(:resize(columns, rows))
  for step in [Step.choose_next, :word(0), :key(:enter), :send_unshared, :key(:question)] {
    game.take_step(step)
    game.expect_agreement()
  }

  expect game.app.screen is :answer and game.app.current == 1
}

test "every screen with a van shows it or asks for a larger window, at any height" {
  var game = Game.new()
  for step in [Step.word(0), :key(:enter), :send_unshared, :key(:question)] {
    game.take_step(step)
    for columns in [25, 47, 48, 80] {
      for rows in 1..=18 {
        game.take_step(:resize(columns, rows))
        game.expect_agreement()
      }
    }
  }
}
