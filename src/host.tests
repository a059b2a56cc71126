// The files of a simulated machine, whichever services a test has put on it.
import file_details
import io
import server/scenarios { main_host, read_file, write_file }

pub fn on_host<T: Owned>(work: fn() -> T fails io.Error) -> T {
  main_host().run_function(() => work() catch e { panic("{e}") })
}

pub fn text_of(name: Str) -> Text { read_file(name) else panic("{name} is missing") }

pub fn set_mode(name: Str, mode: Int) {
  here: Path = "."
  path = here.inside(name) else panic("{name} isn't on the machine")
  on_host(() => {
    file_details.chmod(path, mode)
    io.sync(path)
  })
}

pub fn write_private(name: Str, contents: Str) {
  write_file(name, contents)
  set_mode(name, 0o600)
}

// Makes the name a link, in place of whatever it was.
pub fn link(name: Str, target: Str) {
  on_host(() => {
    io.remove("./{name}")
    file_details.make_symlink_below(io.Folder.open_to_edit("."), name, target)
  })
}

// Every name on the machine, with each file's contents.
pub fn whole_disk() -> List<(Text, Text?)> {
  names = on_host(() => io.walk(".", _ => true).map(found => "{found.name}"))
  names.map(name => (name, read_file(name)))
}

// The ways in which a private folder can come to be open to others.
pub type Opening = mode(Int) | owner | link

// This has to be called on the host.
pub fn open_to_others(folder: Path, opening: Opening) {
  match opening {
    :mode(mode) => file_details.chmod(folder, mode)
    :owner => file_details.chown(folder, 4321, none)
    :link => {
      io.rename(folder, "elsewhere")
      file_details.make_symlink("elsewhere", folder)
    }
  }
}
