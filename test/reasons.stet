// Checks why the built program says that it can't save. The simulated machine has no limits on
// files, so it can't show a reason that comes from those.
import ./keys { ctrl_c, enter }
import ./window { Window, remove_saved_game, save_folder, shell, state_folder, usual_file }

// Where something is in the way, and of which save.
table Place    | obstacle: Str             | save: Str {
  parent       | "list.txt"                | "list.txt/x"
  grandparent  | "list.txt"                | "list.txt/x/y"
  in_a_folder  | "{state_folder}/list.txt" | "{state_folder}/list.txt/x"
  and_back     | "list.txt"                | "list.txt/../x"
  usual_folder | save_folder               | usual_file
}

table Obstacle | command: Str {
  file         | "cp milk"
  link         | "ln -s \"$PWD/milk\""
  pipe         | "mkfifo"
}

fn save_past(obstacle: Obstacle, place: Place) {
  remove_saved_game()
  _ = shell("rm -f list.txt; mkdir {state_folder}; echo milk > milk")
  _ = shell("{obstacle.command} {place.obstacle}")
  var window = Window.open(save: if place.save == usual_file { none } else { place.save })
  window.send("stablamep{enter}")
  window.wait_for("A perfect load!")
  if not window.text().contains("Not saved: it isn't a folder\n") { panic("{window.text()}") }
  window.send(ctrl_c)
  lines = window.last_words(code: 130)
  if lines != ["one-van: {place.save}: Not saved: it isn't a folder"] { panic("it said {lines}") }
  _ = shell("test -p {place.obstacle} || test \"$(cat {place.obstacle})\" = milk")
}

fn main() {
  for obstacle in Obstacle.all {
    for place in Place.all { save_past(obstacle, place) }
  }
}
