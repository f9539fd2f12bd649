// Backs up and restores the built server's data, as README.md says to.
import io
import ./program { check_equal, Design }

fn copy_folder(from: Path, to: Path) {
  io.make_private_folders(to)
  for name in io.list_names(from) { io.copy_file("{from}/{name}", "{to}/{name}") }
}

fn main() {
  var server = program.start_empty()
  font = server.add_font(Design { name: "Grotesk", sample: "To Vo" })
  server.review(font, server.pick(font, "T", "o"), -80)
  server.stop()
  copy_folder("data", "backup")

  server.start_again()
  server.review(font, server.pick(font, "V", "o"), -30)
  server.stop()
  io.rename("data", "replaced")
  io.rename("backup", "data")

  server.start_again()
  check_equal(server.look_up(font, "T", "o"), "-80 approved false")
  check_equal(server.look_up(font, "V", "o"), "0 unreviewed false")
  server.review(font, server.pick(font, "V", "o"), -20)
  check_equal(server.look_up(font, "V", "o"), "-20 approved false")
  server.stop()
}
