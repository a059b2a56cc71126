import system { FakeDisk }
import tasks
import unix { FakeProcess }
import ./helpers { tokens }
import ./token_map { Place, Spelling }

with Fs, Disk, FileInfo, FileControl = FakeDisk.new(), Process = FakeProcess.new()

fn api() -> Service {
  Service {
    label: "api",
    spelling: Spelling { file: "api", key: "K" },
    place: Place { file: "./api", key: "K" },
    reload: ["true"],
  }
}

test "a save doesn't overwrite an edit that was made since the file was read" {
  io.save_private("api", "PORT=80\nK=a\n")
  file = read(api())
  io.save("api", "PORT=81\nK=a\n")
  expect file.save(:set(tokens("a b"))) fails Problem { .. }
  expect io.read_text("api") == "PORT=81\nK=a\n"
}

test "two saves of one file at the same time don't both succeed" {
  io.save_private("api", "K=a\n")
  (file, lists) = (read(api()), ["a b", "a c"])
  saved = simulate(only: [], () => {
    tasks.map_index(2, at => file.save(:set(tokens(lists[at]))) catch _ { false })
  })

  expect saved.count(was_saved => was_saved) == 1
  expect io.read_text("api") == if saved[0] { "K=a,b\n" } else { "K=a,c\n" }
}

test "a file that a killed run saved, but didn't sync, is synced before it's relied on" {
  io.save_private("api", "K=a\n")
  io.save("api", "K=a,b\n", durable: false)
  expect not read(api()).save(:set(tokens("a b")))
  Disk.restart(each(0..10))
  expect io.read_text("api") == "K=a,b\n"
}

test "a save keeps the file's owner, or else is refused" {
  io.save_private("api", "K=a\n")
  file_details.chown("api", 1234, 50)
  file_details.chmod("api", 0o660)
  (owner, colleague) = (1234, 1000)
  user = each(root, owner, colleague)
  (Process.own_user, Fs.user, Fs.group) = (user, user, 50)

  if user == colleague {
    expect read(api()).save(:set(tokens("a b"))) fails Problem {
      message: "api: it belongs to another user, and only root can keep it theirs",
      details: [],
    }
  } else {
    expect read(api()).save(:set(tokens("a b")))
  }

  expect io.read_text("api") == if user == colleague { "K=a\n" } else { "K=a,b\n" }
  metadata = file_details.metadata("api", false) else panic("api is missing")
  expect (metadata.user, metadata.group, metadata.mode) == (owner, 50, 0o660)
}

type Mode = Int where 0 <= it <= 0o7777
type Id = Int where 0 <= it <= 2

test "whichever change to the disk fails, a save keeps the owner, the group and all of the mode" (
  drawn: Mode,
  user: Id,
  group: Id,
) {
  mode = drawn & ~others_read_or_write
  Fs.ignores_modes = true
  io.save_private("api", "K=a\n")
  file_details.chown("api", user, group)
  file_details.chmod("api", mode)

  failing = each(0..=20)
  start = Fs.changes_tried
  Fs.failing_changes = [failing]
  was_saved = read(api()).save(:set(tokens("a b"))) catch _ { false }
  if failing == 20 { expect was_saved and Fs.changes_tried - start <= failing }
  expect io.read_text("api") == "K=a,b\n" or (io.read_text("api") == "K=a\n" and not was_saved)
  metadata = file_details.metadata("api", false) else panic("api is missing")
  expect (metadata.user, metadata.group, metadata.mode) == (user, group, mode)
}
