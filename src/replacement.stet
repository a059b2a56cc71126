// Replaces a file atomically and durably, with one that has the same owner, group, mode and ACL.
import backoff
import file_changes
import file_details
import io
import system
import ./token_map { Place }

pub data PermissionsNotKept {}

// Fails, and leaves the file alone, if it no longer holds `was`.
//
// The library's saves go ahead even if they can't keep a file's owner or mode. So this takes the
// same steps, and looks at the new file before that gets the old one's name.
pub fn replace_file(place: Place, was: [u8], contents: [u8]) {
  // It's a draft of this same file that's given these contents.
  claim before Disk.open_to_change(at) { at is :path(to) and to == place.path() }
  claim before start_draft(_, beside) { beside == place }
  claim before io.File.add(to, written) {
    written == contents and any start_draft(_, _) returned draft { identical(to, draft) }
  }

  // The new file is whole and durable first, and the old one still holds what was read from it.
  claim before Disk.publish(_, _, _) {
    io.File.add.calls.size == 1
      and io.File.add returned _
      and io.File.sync returned _
      and last io.read(from, _) returned now
      and from == place.path()
      and now == was
  }

  // The two were found to have the same permissions.
  claim before Disk.publish(published, _, _) {
    last permissions_at(of) returned replaced
      and of == place.path()
      and last check_draft(draft, wanted) returned _
      and identical(draft.handle, published)
      and wanted == replaced
  }

  claim if succeeds {
    Disk.publish returned :done and io.sync_parent(place.path()) returned _
  }

  // The draft is the only file that it makes or changes.
  claim never uses files except [
    files.read,
    Disk.open_to_change,
    Disk.draft_in_turn,
    io.File.add,
    file_details.set_metadata,
    io.File.sync,
    Disk.publish,
    Disk.unlink,
    io.sync_parent,
  ]

  path = place.path()
  folder = match Disk.open_to_change(:path(path)) {
    :ok(opened) => opened
    :failed(reason) => fail io.error(path, reason)
  }

  draft = start_draft(folder, place)
  {
    // A draft inherits all but the special bits. Those come last, since a write may clear them.
    wanted = permissions_at(path)
    check_draft(draft, Permissions { ..wanted, mode: wanted.mode & ~special_bits })
    draft.add(contents)
    if (wanted.mode & special_bits) != 0 { file_details.set_metadata(draft, mode: wanted.mode) }
    draft.sync()

    check_draft(draft, wanted)
    if io.read(path) != was or permissions_at(path) != wanted { fail io.error(path, :changed) }

    // This is the rename. After a signal it's better left undone, and we've no more use for the
    // draft.
    match Disk.publish(draft.handle, even_if_canceled: false, stays_open: false) {
      :done => {}
      :failed(reason) => fail io.error(path, reason)
      :canceled => fail io.error(path, :canceled)
      else => fail io.error(path, :other)
    }
  } catch e {
    _ = Disk.unlink(draft.handle)
    fail e
  }

  io.sync_parent(path)
}

// For a file that already holds what it should. It's left as `replace_file` would leave it:
// durable, and with no draft of a killed save beside it.
pub fn keep_file(place: Place) {
  // Someone else may keep the file up to date, in a folder that this user can't list.
  _ = file_changes.remove_temps(place.folder()) catch io.Error { reason: :denied, .. } { 0 }

  // An earlier run may have been killed between its rename and its sync.
  io.sync(place.path())
  io.sync_parent(place.path())
}

// An empty, hidden file beside this one. Saves take turns to have it, even those of other maps.
fn start_draft(folder: system.OpenFile, place: Place) -> io.File {
  name = system.raw_name_bytes(place.file.cut_last('/').1 else place.file)
  var turns = backoff.Backoff.new(Int.max_value(), first_delay: 1ms, max_delay: 100ms)
  loop {
    match Disk.draft_in_turn(folder, name, :writable, none) {
      :ok(handle) => return io.File.of(handle, place.file)
      :failed(reason) => if reason is not :busy or not turns.wait() {
        fail io.error(place.path(), reason)
      }
    }
  }
}

data Permissions { user: Int, group: Int, mode: Int, acl: List<u8>? }

// Set-user-ID, set-group-ID and sticky.
const special_bits = 0o7000

fn permissions_of(file: io.File) -> Permissions {
  claim if succeeds {
    any file_details.metadata_of<io.File>(asked) returned found {
      identical(asked, file)
        and (result.user, result.group, result.mode) == (found.user, found.group, found.mode)
    }
  }

  metadata = file_details.metadata_of(file)
  acl: List<u8>? = match FileInfo.get_attribute(file.handle, "system.posix_acl_access") {
    :ok(entries) => entries
    :failed(:missing | :unsupported) => none
    :failed(reason) => fail file.error(reason)
  }

  Permissions { user: metadata.user, group: metadata.group, mode: metadata.mode, acl }
}

fn permissions_at(path: Path) -> Permissions {
  permissions_of(file_details.open_regular_file(path))
}

fn check_draft(draft: io.File, wanted: Permissions) {
  claim if succeeds {
    any permissions_of(asked) returned found { identical(asked, draft) and found == wanted }
  }

  if permissions_of(draft) != wanted { fail PermissionsNotKept {} }
}
