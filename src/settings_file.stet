// A service's settings file on the disk.
import backoff
import file_changes
import file_details
import io
import system
import unix
import ./problem { Problem }
import ./syntax { Margins }
import ./token { Token }
import ./token_map { Place, Service }

// A file as it was when it was read.
pub type SettingsFile {
  pub readonly service: Service,
  pub readonly tokens: List<Token>,
  snapshot: file_changes.Snapshot,
  owner: Int,
}

const others_read_or_write = 0o006
const root = 0

pub fn read(service: Service) -> SettingsFile {
  claim if succeeds { result.service == service }

  // Its tokens are those in the bytes that were read from the service's own file.
  claim if succeeds {
    any file_changes.snapshot(from, _) returned snapshot {
      from == service.place.path()
        and snapshot.bytes is some(contents)
        and result.snapshot.bytes == contents
        and syntax.read(contents, service.place.key) == result.tokens
    }
  }

  claim never uses files except [files.read]

  path = service.place.path()
  {
    metadata = file_details.metadata(path, false) else fail io.error(path, :missing)
    if metadata.kind is not :file { fail problem(service, "it isn't a regular file") }

    // A save's temporary file gets these same permissions.
    if (metadata.mode & others_read_or_write) != 0 {
      fail problem(service, "every user may read or write it (try chmod o-rw)")
    }

    if metadata.links > 1 {
      fail problem(service, "it has another hard link, which a save would leave with the old token")
    }

    snapshot = file_changes.snapshot(path)
    contents = snapshot.bytes else fail io.error(path, :missing)
    tokens = syntax.read(contents, service.place.key)
    SettingsFile { service, tokens, snapshot, owner: metadata.user }
  } catch e {
    fail match e {
      io.Error(error) => problem(service, "{error.reason}")
      syntax.Flaw(flaw) => problem(service, flaw.message)
      Problem(other) => other
    }
  }
}

// What may be a token in the service's file, even one that `read` refuses.
pub fn read_possible_tokens(service: Service) -> List<Token> {
  claim never uses files except [files.read]

  path = service.place.path()
  {
    if io.stat(path)?.kind is not some(:file) { return [] }
    syntax.possible_tokens(io.read(path), service.place.key)
  } catch e {
    if e.reason is :missing | :not_folder | :invalid { return [] }
    fail problem(service, "{e.reason}")
  }
}

// The same for any key, in this file as it was when it was read.
pub fn SettingsFile.possible_tokens(self, key: Text?) -> List<Token> {
  syntax.possible_tokens(@contents(), key)
}

// The token in a caller's file.
pub fn SettingsFile.presented(self) -> Token {
  claim succeeds == (@tokens.size == 1)
  claim if succeeds { @tokens == [result] }

  only_token(@service, @tokens)
}

pub fn only_token(caller: Service, tokens: [Token]) -> Token {
  [token] =
    tokens else fail problem(caller, "a caller should hold one token, and it has {tokens.size}")

  token
}

// The blanks around the token in a caller's file.
pub fn SettingsFile.margins(self) -> Margins {
  require @tokens.size == 1

  syntax.margins(@contents(), @service.place.key) catch _ { panic("its token has been read") }
}

fn SettingsFile.contents(self) -> [u8] {
  @snapshot.bytes else panic("a missing file is never read")
}

// Makes the file hold these tokens, atomically and durably. Returns false if it already held them.
// Fails if someone has edited it since it was read, or if its owner or permissions can't be kept. A
// caller that's switched back is given the margins that its token had.
pub fn SettingsFile.save(self, tokens: [Token], margins: Margins? = none) -> Bool {
  // What's written goes to the service's own file, and reads back as these tokens.
  claim before replace_file(service, was, contents) {
    @snapshot.bytes == was
      and service == @service
      and syntax.read(contents, @service.place.key) == tokens
  }

  // It only succeeds once the file has been replaced, or already had them and has been synced.
  claim if succeeds {
    if tokens == @tokens {
      not result
        and io.sync(@service.place.path()) returned _
        and io.sync_parent(@service.place.path()) returned _
    } else {
      result and replace_file returned _
    }
  }

  // It makes no backup, or any other file.
  claim never uses files except [replace_file, file_changes.remove_temps, io.sync, io.sync_parent]

  path = @service.place.path()
  {
    if tokens == @tokens {
      remove_temporaries(@service)

      // An earlier run may have been killed between its rename and its sync.
      io.sync(path)
      io.sync_parent(path)
      return false
    }

    // Only root can give the new file to its owner, whose service might then be unable to read it.
    if Process.user() != @owner and Process.user() != root {
      fail problem(@service, "it belongs to another user, and only root can keep it theirs")
    }

    edited = if margins is some(dropped) and tokens is [token] {
      syntax.write_back(@contents(), @service.place.key, token, dropped)
    } else {
      syntax.write(@contents(), @service.place.key, tokens)
    }

    replace_file(@service, @contents(), edited)
    true
  } catch e {
    fail match e {
      io.Error(error) => problem(@service, "it couldn't be saved: {error.reason}")
      syntax.Flaw(flaw) => problem(@service, flaw.message)
      Problem(other) => other
    }
  }
}

// The library's saves go ahead even if they can't keep a file's owner or mode. So this takes the
// same steps, and looks at the new file before that gets the old one's name.
fn replace_file(service: Service, was: [u8], contents: [u8]) {
  // It's a draft of the service's own file that's given these contents.
  claim before Disk.open_to_change(at) { at is :path(to) and to == service.place.path() }
  claim before start_draft(_, place) { place == service.place }
  claim before io.File.add(to, written) {
    written == contents and any start_draft(_, _) returned draft { identical(to, draft) }
  }

  // The new file is whole and durable first, and the old one still holds what was read from it.
  claim before Disk.publish(_, _, _) {
    io.File.add.calls.size == 1
      and io.File.add returned _
      and io.File.sync returned _
      and last io.read(from, _) returned now
      and from == service.place.path()
      and now == was
  }

  // The two were found to have the same permissions.
  claim before Disk.publish(published, _, _) {
    last permissions_at(of) returned replaced
      and of == service.place.path()
      and last check_draft(_, draft, wanted) returned _
      and identical(draft.handle, published)
      and wanted == replaced
  }

  claim if succeeds {
    Disk.publish returned :done and io.sync_parent(service.place.path()) returned _
  }

  // The draft is the only file that it makes or changes.
  claim never uses files except [
    files.read,
    Disk.open_to_change,
    Disk.draft_in_turn,
    io.File.add,
    file_details.set_metadata,
    io.File.sync,
    Disk.publish,
    Disk.unlink,
    io.sync_parent,
  ]

  path = service.place.path()
  folder = match Disk.open_to_change(:path(path)) {
    :ok(opened) => opened
    :failed(reason) => fail io.error(path, reason)
  }

  draft = start_draft(folder, service.place)
  {
    // A draft inherits all but the special bits. Those come last, since a write may clear them.
    wanted = permissions_at(path)
    check_draft(service, draft, Permissions { ..wanted, mode: wanted.mode & ~special_bits })
    draft.add(contents)
    if (wanted.mode & special_bits) != 0 { file_details.set_metadata(draft, mode: wanted.mode) }
    draft.sync()

    check_draft(service, draft, wanted)
    if io.read(path) != was or permissions_at(path) != wanted { fail io.error(path, :changed) }
    match Disk.publish(draft.handle, false, false) {
      :done => {}
      :failed(reason) => fail io.error(path, reason)
      :canceled => fail io.error(path, :canceled)
      else => fail io.error(path, :other)
    }
  } catch e {
    _ = Disk.unlink(draft.handle)
    fail e
  }

  io.sync_parent(path)
}

// An empty, hidden file beside this one. Saves take turns to have it, even those of other maps.
fn start_draft(folder: system.OpenFile, place: Place) -> io.File {
  name = system.raw_name_bytes(place.file.cut_last('/').1 else place.file)
  var turns = backoff.Backoff.new(Int.max_value(), first_delay: 1ms, max_delay: 100ms)
  loop {
    match Disk.draft_in_turn(folder, name, :writable, none) {
      :ok(handle) => return io.File.of(handle, place.file)
      :failed(reason) => if reason is not :busy or not turns.wait() {
        fail io.error(place.path(), reason)
      }
    }
  }
}

data Permissions { user: Int, group: Int, mode: Int, acl: List<u8>? }

// Set-user-ID, set-group-ID and sticky.
const special_bits = 0o7000

fn permissions_of(file: io.File) -> Permissions {
  claim if succeeds {
    any file_details.metadata_of<io.File>(asked) returned found {
      identical(asked, file)
        and (result.user, result.group, result.mode) == (found.user, found.group, found.mode)
    }
  }

  metadata = file_details.metadata_of(file)
  acl: List<u8>? = match FileInfo.get_attribute(file.handle, "system.posix_acl_access") {
    :ok(entries) => entries
    :failed(:missing | :unsupported) => none
    :failed(reason) => fail file.error(reason)
  }

  Permissions { user: metadata.user, group: metadata.group, mode: metadata.mode, acl }
}

fn permissions_at(path: Path) -> Permissions {
  permissions_of(file_details.open_regular_file(path))
}

fn check_draft(service: Service, draft: io.File, wanted: Permissions) {
  claim if succeeds {
    any permissions_of(asked) returned found { identical(asked, draft) and found == wanted }
  }

  if permissions_of(draft) != wanted {
    fail problem(service, "it couldn't be saved with the same owner, group and permissions")
  }
}

// A save removes what a killed one left, but there's no save if someone has made its edit by hand.
fn remove_temporaries(service: Service) {
  // Someone else may keep the file up to date, in a folder that this user can't list.
  _ = file_changes.remove_temps(service.place.folder()) catch io.Error { reason: :denied, .. } { 0 }
}

pub fn problem(service: Service, reason: Str) -> Problem {
  Problem { message: "{service.label}: {reason}" }
}
