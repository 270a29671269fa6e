// Runs the view with no terminal and no file, and returns the text that it draws.
import extra/term_ui as ui
import ./app { App }
import ./saved { SavedGame }
import ./view

pub fn render(edit session: ui.Session, edit app: App) -> Text {
  session.render((edit provider) => with ui.View = edit provider { view.show(edit app) }).text()
}

// Returns the text on the screen after these keys are typed.
pub fn screen_after(
  keys: Str,
  size: (Int, Int) = (80, 24),
  game: SavedGame = SavedGame.new(),
) -> Text {
  var app = App.new(game), session = ui.Session.new(size)
  session.send_keys(keys, uses_alt: false)
  render(edit session, edit app)
}
