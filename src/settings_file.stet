// A service's settings file on the disk.
import file_changes
import file_details
import io
import unix
import ./problem { Problem }
import ./replacement { PermissionsNotKept }
import ./syntax { Margins }
import ./token { Token }
import ./token_map { Service }

// A file as it was when it was read.
pub type SettingsFile {
  pub readonly service: Service,
  pub readonly tokens: List<Token>,
  snapshot: file_changes.Snapshot,
  owner: Int,
}

// What a save does to a setting.
pub type Change =
  | set(tokens: List<Token>)
  // Reverses a caller's switch, with the blanks that its token had before.
  | put_back(token: Token, dropped: Margins)

// What the setting holds afterward.
pub fn Change.tokens(self) -> List<Token> {
  match self {
    :set(tokens) => tokens
    :put_back(token, _) => [token]
  }
}

const others_read_or_write = 0o006
const root = 0

pub fn read(service: Service) -> SettingsFile {
  claim if succeeds { result.service == service }

  // Its tokens are those in the bytes that were read from the service's own file.
  claim if succeeds {
    any file_changes.snapshot(from, _) returned snapshot {
      from == service.place.path()
        and snapshot.bytes is some(contents)
        and result.snapshot.bytes == contents
        and syntax.read(contents, service.place.key) == result.tokens
    }
  }

  claim never uses files except [files.read]

  path = service.place.path()
  {
    metadata = file_details.metadata(path, false) else fail io.error(path, :missing)
    if metadata.kind is not :file { fail problem(service, "it isn't a regular file") }

    // A save's temporary file gets these same permissions.
    if (metadata.mode & others_read_or_write) != 0 {
      fail problem(service, "every user may read or write it (try chmod o-rw)")
    }

    if metadata.links > 1 {
      fail problem(service, "it has another hard link, which a save would leave with the old token")
    }

    snapshot = file_changes.snapshot(path)
    contents = snapshot.bytes else fail io.error(path, :missing)
    tokens = syntax.read(contents, service.place.key)
    SettingsFile { service, tokens, snapshot, owner: metadata.user }
  } catch e {
    fail match e {
      io.Error(error) => problem(service, "{error.reason}")
      syntax.Flaw(flaw) => problem(service, flaw.message)
      Problem(other) => other
    }
  }
}

// What may be a token in the service's file, even one that `read` refuses.
pub fn read_possible_tokens(service: Service) -> List<Token> {
  claim never uses files except [files.read]

  path = service.place.path()
  {
    if io.stat(path)?.kind is not some(:file) { return [] }
    syntax.possible_tokens(io.read(path), service.place.key)
  } catch e {
    if e.reason is :missing | :not_folder | :invalid { return [] }
    fail problem(service, "{e.reason}")
  }
}

// The same for any key, in this file as it was when it was read.
pub fn SettingsFile.possible_tokens(self, key: Text?) -> List<Token> {
  syntax.possible_tokens(@contents(), key)
}

// The token in a caller's file.
pub fn SettingsFile.presented(self) -> Token {
  claim succeeds == (@tokens.size == 1)
  claim if succeeds { @tokens == [result] }

  only_token(@service, @tokens)
}

pub fn only_token(caller: Service, tokens: [Token]) -> Token {
  [token] =
    tokens else fail problem(caller, "a caller should hold one token, and it has {tokens.size}")

  token
}

// The blanks around the token in a caller's file.
pub fn SettingsFile.margins(self) -> Margins {
  require @tokens.size == 1

  syntax.margins(@contents(), @service.place.key) catch _ { panic("its token has been read") }
}

fn SettingsFile.contents(self) -> [u8] {
  @snapshot.bytes else panic("a missing file is never read")
}

// Makes the change, atomically and durably. Returns false if the file already held its tokens.
// Fails if someone has edited it since it was read, or if its owner or permissions can't be kept.
pub fn SettingsFile.save(self, change: Change) -> Bool {
  // What's written goes to the service's own file, and reads back as the change's tokens.
  claim before replacement.replace_file(place, was, contents) {
    @snapshot.bytes == was
      and place == @service.place
      and syntax.read(contents, @service.place.key) == change.tokens()
  }

  // It only succeeds once the file has been replaced, or already had them and has been synced.
  claim if succeeds {
    if change.tokens() == @tokens {
      not result
        and io.sync(@service.place.path()) returned _
        and io.sync_parent(@service.place.path()) returned _
    } else {
      result and replacement.replace_file returned _
    }
  }

  // It makes no backup, or any other file.
  claim never uses files except [
    replacement.replace_file,
    file_changes.remove_temps,
    io.sync,
    io.sync_parent,
  ]

  {
    if change.tokens() == @tokens {
      replacement.keep_file(@service.place)
      return false
    }

    @check_owner()
    edited = match change {
      :set(tokens) => syntax.write(@contents(), @service.place.key, tokens)
      :put_back(token, dropped) =>
        syntax.write_back(@contents(), @service.place.key, token, dropped)
    }

    replacement.replace_file(@service.place, @contents(), edited)
    true
  } catch e {
    fail match e {
      io.Error(error) => problem(@service, "it couldn't be saved: {error.reason}")
      PermissionsNotKept(_) =>
        problem(@service, "it couldn't be saved with the same owner, group and permissions")
      syntax.Flaw(flaw) => problem(@service, flaw.message)
      Problem(other) => other
    }
  }
}

// `replace_file` refuses any new file that didn't get the old one's owner, but only after making
// it, and it can't say why. This catches the usual cause first, and names it. It also refuses a
// user other than root who has been given CAP_CHOWN.
fn SettingsFile.check_owner(self) {
  if Process.user() != @owner and Process.user() != root {
    fail problem(@service, "it belongs to another user, and only root can keep it theirs")
  }
}

pub fn problem(service: Service, reason: Str) -> Problem {
  Problem { message: "{service.label}: {reason}" }
}
