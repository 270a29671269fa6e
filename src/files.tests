// Goes between a saved game's file and what's in it, for the tests.
import ./saved { SavedGame }

// A saved game's file, with these lines between its first and its last.
pub fn file_of(lines: [Str]) -> Text { "One Van saved game\n{lines.join("\n")}\nend\n" }

pub fn game_in(file: Str) -> SavedGame { saved.parse(file) else panic("the file doesn't open") }
