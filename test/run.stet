// Types into the built program on a terminal, and checks what it draws.
//
// Keep this to starting, a key or two and quitting. Test whole screens with src/player.tests.
import ./harness { Game }

fn main() {
  var game = Game.start(7)
  game.wait_for("BUNDLE THE BILLS #7")
  game.wait_for("To win")
  game.press("\r1++")
  game.wait_for("[$$$]")
  game.press("Sc\r")
  game.wait_for("9 of 9 promises kept")
  game.press("q")
  game.wait_for("Quit and lose every draft?")
  game.quit("y")
}
