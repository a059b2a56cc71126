import system { FakeDisk }
import ./helpers { tokens }
import ./token_map { Place }

with Fs, Disk, FileInfo, FileControl = FakeDisk.new()

fn api() -> Service {
  Service { label: "api", place: Place { file: "api", key: "K" }, reload: ["true"] }
}

test "a save doesn't overwrite an edit that was made since the file was read" {
  io.save_private("api", "PORT=80\nK=a\n")
  file = read(api())
  io.save("api", "PORT=81\nK=a\n")
  expect file.save(tokens("a b")) fails Problem { .. }
  expect io.read_text("api") == "PORT=81\nK=a\n"
}

test "a file that a killed run saved, but didn't sync, is synced before it's relied on" {
  io.save_private("api", "K=a\n")
  io.save("api", "K=a,b\n", durable: false)
  expect not read(api()).save(tokens("a b"))
  Disk.restart(each(0..10))
  expect io.read_text("api") == "K=a,b\n"
}
