// Plays the game and a plain model of it with the same keys, and compares their state and the
// screen.
import extra/term_ui as ui
import ./app { App, Screen }
import ./moves
import ./packing { Item, Letter, letters, spelled }
import ./plain
import ./view

// One for each move. moves.tests confirms their lengths.
const perfect_loads: List<Text> = [
  "stablamep", "kepladttler", "hospladdnter", "bclankoshedet", "chervasete", "bamsclockaet",
  "stcellolyreol", "fpstlaptopldersk", "taboplatesteacupr", "cameradiolanternt",
  "fporstemirrornamentit", "blafernscakettle",
]

table Key   | bytes: Str {
  backspace | "\x7f"
  delete    | "\x1b[3~"
  clear     | "\x15"
  left      | "\x1b[D"
  right     | "\x1b[C"
  up        | "\x1b[A"
  down      | "\x1b[B"
  home      | "\x1b[H"
  end       | "\x1b[F"
  enter     | "\r"
  escape    | "\x1b"
  question  | "?"
}

// Unlike the game, the model remembers every load that was sent.
data Page { cargo: List<Letter> = [], cursor: Size = 0, sent: List<List<Letter>> = [] }

data Model {
  pages: List<Page>,
  current: Size = 0,
  screen: Screen = :packing,
  has_quit: Bool = false,
}

fn Page.best(self) -> List<Letter>? { copy @sent.min_by(load => load.size) }

fn Model.items(self) -> List<Item> { moves.all[@current].mira + moves.all[@current].theo }

fn Model.missing(self) -> List<Item> {
  @items().filter(item => not plain.holds(@pages[@current].cargo, item))
}

fn Model.type_letter(edit self, letter: Letter) {
  if @screen is :overview and letter == 'q' { @has_quit = true }
  if @screen is not :packing | :refused { return }
  edit page = @pages[@current]
  page.cargo.insert(page.cursor, letter)
  page.cursor += 1
  @screen = :packing
}

fn Model.press(edit self, key: Key) {
  last = @pages.size - 1
  match (@screen, key) {
    (:packing | :refused, :enter) => if @missing().is_empty() {
      edit page = @pages[@current]
      page.sent.push(page.cargo)
      @screen = :receipt
    } else {
      @screen = :refused
    }
    (:packing | :refused, :escape) => @screen = :overview
    (:packing | :refused, :up | :down | :question) => {}
    (:packing | :refused, _) => {
      @pages[@current].change(key)
      @screen = :packing
    }
    (:receipt, :question) => @screen = :answer
    (:receipt | :answer, :enter) if @current == last => @screen = :overview
    (:receipt | :answer, :enter) => (@current, @screen) = (@current + 1, :packing)
    (:receipt | :answer, :escape) | (:overview, :enter | :escape) => @screen = :packing
    (:overview, :up) => @current = max(@current - 1, 0)
    (:overview, :down) => @current = min(@current + 1, last)
    (:overview, :home) => @current = 0
    (:overview, :end) => @current = last
    else => {}
  }
}

fn Page.change(edit self, key: Key) {
  match key {
    :backspace if @cursor > 0 => {
      @cursor -= 1
      _ = @cargo.remove(@cursor)
    }
    :delete if @cursor < @cargo.size => _ = @cargo.remove(@cursor)
    :clear => (@cargo, @cursor) = ([], 0)
    :left => @cursor = max(@cursor - 1, 0)
    :right => @cursor = min(@cursor + 1, @cargo.size)
    :home => @cursor = 0
    :end => @cursor = @cargo.size
    else => {}
  }
}

data Game { app: App, session: ui.Session, model: Model }

fn Game.new() -> Game {
  model = Model { pages: List.filled(moves.all.size, Page {}) }
  Game { app: App.new(), session: ui.Session.new((80, 24)), model }
}

fn Game.type_in(edit self, word: [Letter]) {
  @session.send_keys(spelled(word), uses_alt: false)
  for letter in word { @model.type_letter(letter) }
}

fn Game.press(edit self, keys: [Key]) {
  for key in keys {
    @session.send_keys(key.bytes, uses_alt: false)
    @model.press(key)
  }
}

fn Game.expect_agreement(edit self) {
  edit app = @app
  frame = @session.render((edit provider) => with ui.View = edit provider { view.show(edit app) })
  expect @session.has_quit() == @model.has_quit
  expect app.current == @model.current and app.screen == @model.screen
  for number, page in @model.pages {
    puzzle = app.puzzles[number]
    expect puzzle.line.letters == page.cargo and puzzle.line.cursor == page.cursor
    expect puzzle.trip.best == page.best()
  }
}

// Single keys would seldom fill a van, so some steps take several.
type Step =
  | key(Key)
  | letter(Letter)
  | word(u8)
  | send_perfect(spare: Spare)
  | send_unshared
  | choose_next
  | choose_previous
  | resize(Columns, Rows)

type Spare = Int where 0 <= it <= 3
type Columns = Int where 0 <= it <= 120
type Rows = Int where 0 <= it <= 40
type Steps = List<Step> where it.size <= 40

fn Game.take_step(edit self, step: Step) {
  items = @model.items()
  match step {
    :key(key) => @press([key])
    :letter(letter) => @type_in([letter])
    :word(choice) => @type_in(items[choice % items.size].word)
    :send_perfect(spare) => @send(letters(perfect_loads[@model.current] + "x".repeat(spare)))
    :send_unshared => @send(items.flat_map(item => copy item.word))
    :choose_next => @choose(:down)
    :choose_previous => @choose(:up)
    :resize(columns, rows) => @session.resize((columns, rows))
  }
}

fn Game.return_to_packing(edit self) {
  if @model.screen is not :packing | :refused { @press([:escape]) }
}

fn Game.send(edit self, load: [Letter]) {
  @return_to_packing()
  @press([:clear])
  @type_in(load)
  @press([:enter])
}

fn Game.choose(edit self, direction: Key) {
  @return_to_packing()
  @press([:escape, direction, :enter])
}

test "whatever is pressed, each best result is the shortest load that was sent on that move" (
  steps: Steps,
) {
  var game = Game.new()
  for step in steps {
    game.take_step(step)
    game.expect_agreement()
    if game.model.has_quit { return }
  }
}

test "every key does what it should on every screen, of the first move, a middle one and the last" {
  var game = Game.new()
  for _ in 0..each(0, 5, 11) { game.choose(:down) }
  game.take_step(:send_perfect(1))
  screen = each(Screen.all)
  match screen {
    :packing => game.press([:escape, :left, :left])
    :refused => game.press([:escape, :home, :delete, :right, :enter])
    :receipt => {}
    :answer => game.press([:question])
    :overview => game.press([:escape, :escape])
  }

  game.expect_agreement()
  expect game.app.screen == screen
  steps = Key.all.map(key => Step.key(key)) + [:letter('a'), :letter('q')]
  for step in steps {
    var next = copy game
    next.take_step(step)
    next.expect_agreement()
  }
}
