// A service's settings file on the disk.
import file_changes
import file_details
import io
import unix
import ./problem { Problem }
import ./replacement { PermissionsNotKept }
import ./syntax { Margins }
import ./token { Token }
import ./token_map { Service }

// A file as it was when it was read.
pub type SettingsFile {
  pub readonly service: Service,
  pub readonly tokens: List<Token>,
  snapshot: file_changes.Snapshot,
  owner: Int,
}

// Why a file can't be used. The reason doesn't name it.
pub data Refusal { reason: Text }

// What a save does to a setting.
pub type Change =
  | set(tokens: List<Token>)
  // Reverses a caller's switch, with the blanks that its token had before.
  | put_back(token: Token, dropped: Margins)

// What the setting holds afterward.
pub fn Change.tokens(self) -> List<Token> {
  match self {
    :set(tokens) => tokens
    :put_back(token, _) => [token]
  }
}

const others_read_or_write = 0o006
const root = 0

pub fn read(service: Service) -> SettingsFile {
  claim if succeeds { result.service == service }

  // Its tokens are those in the bytes that were read from the service's own file.
  claim if succeeds {
    any file_changes.snapshot(from, _) returned snapshot {
      from == service.place.path()
        and snapshot.bytes is some(contents)
        and result.snapshot.bytes == contents
        and syntax.read(contents, service.place.key) == result.tokens
    }
  }

  claim never uses files except [files.read]

  path = service.place.path()
  {
    metadata = file_details.metadata(path, false) else fail io.error(path, :missing)
    if metadata.kind is not :file { fail Refusal { reason: "it isn't a regular file" } }

    // A save's temporary file gets these same permissions.
    if (metadata.mode & others_read_or_write) != 0 {
      fail Refusal { reason: "every user may read or write it (try chmod o-rw)" }
    }

    if metadata.links > 1 {
      fail Refusal {
        reason: "it has another hard link, which a save would leave with the old token",
      }
    }

    snapshot = file_changes.snapshot(path)
    contents = snapshot.bytes else fail io.error(path, :missing)
    tokens = syntax.read(contents, service.place.key)
    SettingsFile { service, tokens, snapshot, owner: metadata.user }
  } catch e {
    fail match e {
      io.Error(error) => Refusal { reason: "{error.reason}" }
      syntax.Flaw(flaw) => Refusal { reason: flaw.message }
      Refusal(refusal) => refusal
    }
  }
}

// The token in a caller's file.
pub fn SettingsFile.presented(self) -> Token {
  claim succeeds == (@tokens.size == 1)
  claim if succeeds { @tokens == [result] }

  [token] = @tokens else fail not_one_token(@service, @tokens.size)
  token
}

pub fn not_one_token(caller: Service, count: Size) -> Problem {
  caller.problem("a caller should hold one token, and it has {count}")
}

// The blanks around the token in a caller's file.
pub fn SettingsFile.margins(self) -> Margins {
  require @tokens.size == 1

  syntax.margins(@contents(), @service.place.key) catch _ { panic("its token has been read") }
}

// These bytes have tokens in them, so package.stet says who may see them.
pub fn SettingsFile.contents(self) -> [u8] {
  @snapshot.bytes else panic("a missing file is never read")
}

// Makes the change, atomically and durably. Returns false if the file already held its tokens.
// Fails if someone has edited it since it was read, or if its owner or permissions can't be kept.
pub fn SettingsFile.save(self, change: Change) -> Bool {
  // What's written goes to the service's own file, and reads back as the change's tokens.
  claim before replacement.replace_file(place, was, contents) {
    @snapshot.bytes == was
      and place == @service.place
      and syntax.read(contents, @service.place.key) == change.tokens()
  }

  // It only succeeds once the file has been replaced, or already had them and has been synced.
  claim if succeeds {
    if change.tokens() == @tokens {
      not result
        and io.sync(@service.place.path()) returned _
        and io.sync_parent(@service.place.path()) returned _
    } else {
      result and replacement.replace_file returned _
    }
  }

  // It makes no backup, or any other file.
  claim never uses files except [
    replacement.replace_file,
    file_changes.remove_temps,
    io.sync,
    io.sync_parent,
  ]

  {
    if change.tokens() == @tokens {
      replacement.keep_file(@service.place)
      return false
    }

    @check_owner()
    edited = match change {
      :set(tokens) => syntax.write(@contents(), @service.place.key, tokens)
      :put_back(token, dropped) =>
        syntax.write_back(@contents(), @service.place.key, token, dropped)
    }

    replacement.replace_file(@service.place, @contents(), edited)
    true
  } catch e {
    fail match e {
      io.Error(error) => @service.problem("it couldn't be saved: {error.reason}")
      PermissionsNotKept(_) =>
        @service.problem("it couldn't be saved with the same owner, group and permissions")
      syntax.Flaw(flaw) => @service.problem(flaw.message)
      Problem(other) => other
    }
  }
}

// `replace_file` refuses any new file that didn't get the old one's owner, but only after making
// it, and it can't say why. This catches the usual cause first, and names it. It also refuses a
// user other than root who has been given CAP_CHOWN.
fn SettingsFile.check_owner(self) {
  if Process.user() != @owner and Process.user() != root {
    fail @service.problem("it belongs to another user, and only root can keep it theirs")
  }
}
