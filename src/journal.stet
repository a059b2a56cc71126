// Remembers which tokens an unfinished rotation is replacing, which the settings files can't say.
// It also notes that a withdrawal or an undo has begun, since each rules out the other. It records
// no other progress, so it can never disagree with them about what's left to do.
//
// Each token has a file in a private folder, for as long as its rotation lasts. That's the folder
// which the map names, or else one beside the map.
import file_details
import file_trees
import io
import json { Json }
import unix
import ./phases { CallerMargins, Origin, Rotation }
import ./problem { Problem }
import ./token { Token }
import ./token_map { Spelling, TokenMap }

data Entry {
  old_tokens: List<Text>,
  new_token: Text,
  origins: List<SavedOrigin> = [],
  margins: List<CallerMargins> = [],
  may_have_withdrawn: Bool = false,
  is_undoing: Bool = false,
  returning: List<Spelling> = [],
}

data SavedOrigin { caller: Spelling, token: Text }
Entry is Json { is_saved = true }

// No other command can change the rotations of this map while a Journal exists. The system releases
// the lock however the process ends.
pub type Journal { folder: Path, lock: io.Lock }

// Long enough to outlast a status command.
const lock_wait = 2s

const group_and_others = 0o077

// Fails if the folder that the map names would hide a rotation in the one beside it.
fn folder_of(map: TokenMap) -> Path {
  beside: Path = "{map.file}.rotations"
  named = map.journal else return beside
  {
    if io.is_same_file(named, beside) or not is_in_use(beside) { return named }
  } catch io.Error(e) {
    fail Problem.of(e)
  }

  fail Problem {
    message: "{beside.display()} holds an unfinished rotation, "
      + "so finish that before the map names another journal",
  }
}

fn is_in_use(folder: Path) -> Bool {
  if io.stat(folder)?.kind is not some(:folder) { return false }

  // A rotation that has only just begun has the lock, but no file yet.
  opened = io.Folder.open_to_read(folder)
  _lock = opened.lock(lock_wait, shared: true) catch io.Error { reason: :busy, .. } { return true }
  not names_in(folder).is_empty()
}

pub fn open_or_make(map: TokenMap) -> Journal {
  folder = folder_of(map)
  if not is_made(folder) {
    io.make_private_folders(folder) catch e { fail Problem.of(e) }
  }

  open_folder(folder)
}

pub fn open_if_made(map: TokenMap) -> Journal? {
  folder = folder_of(map)
  if is_made(folder) { open_folder(folder) } else { none }
}

fn is_made(folder: Path) -> Bool {
  io.exists(folder) catch e { fail Problem.of(e) }
}

fn open_folder(spelled: Path) -> Journal {
  {
    check_private(spelled)

    // The command keeps this folder, even if a link on the way to it is moved.
    folder = token_map.without_links(spelled)

    // An earlier run may have been killed before it made the folder durable.
    io.sync_parent(folder)
    Journal { folder, lock: lock(io.Folder.open_to_edit(folder)) }
  } catch io.Error(e) {
    fail Problem.of(e)
  }
}

// Runs `look` while no rotation is changing the files. It gets none if the map has no journal yet.
pub fn while_still<T: Owned>(map: TokenMap, look: fn(read Journal?) -> T fails Problem) -> T {
  folder = folder_of(map)
  {
    if is_made(folder) {
      check_private(folder)
      return look(Journal { folder, lock: lock(io.Folder.open_to_read(folder), shared: true) })
    }

    // There's nothing to lock, so make sure afterward that no first rotation began meanwhile.
    seen = look(none)
    if is_made(folder) { fail busy() }
    seen
  } catch io.Error(e) {
    fail Problem.of(e)
  }
}

fn lock(folder: io.Folder, shared: Bool = false) -> io.Lock {
  folder.lock(lock_wait, shared) catch io.Error { reason: :busy, .. } { fail busy() }
}

fn busy() -> Problem { Problem { message: "another retoken is using this map" } }

// Whoever could write here could choose the new token.
fn check_private(folder: Path) {
  metadata = file_details.metadata(folder, false) else fail io.error(folder, :missing)
  if metadata.kind is not :folder
      or metadata.user != Process.user()
      or (metadata.mode & group_and_others) != 0 {
    fail Problem { message: "{folder.display()} has to be a folder that only this user can open" }
  }
}

// The tokens that have an unfinished rotation.
pub fn Journal.names(self) -> List<Text> { names_in(@folder) }

fn names_in(folder: Path) -> List<Text> {
  names = io.list_names(folder) catch e { fail Problem.of(e) }
  names.filter(name => not file_trees.is_unfinished(name))
}

pub fn Journal.path_of(self, name: Str) -> Path { "{@folder}/{name}" }

pub fn Journal.unfinished(self, name: Str) -> Rotation? {
  // If the token's file has what `record` saved, then just that rotation is read back.
  claim if succeeds and result is some(read_back) {
    any io.read(from, _) returned contents {
      from == @path_of(name) and is_read_from(read_back, contents)
    }
  }

  // There's only no rotation if there's no file.
  claim if succeeds and result is none {
    any io.read(from, _) failed error { from == @path_of(name) and error.reason is :missing }
  }

  path = @path_of(name)
  contents = io.read(path) catch e {
    if e.reason is :missing { return none }
    fail Problem.of(e)
  }

  decode(contents) else fail Problem { message: "{path.display()} is damaged" }
}

// The decoder's own message is dropped, in case it quotes a token.
fn decode(contents: [u8]) -> Rotation? {
  claim if result is some(read_back) { is_read_from(read_back, contents) }

  entry = json.decode_saved<Entry>(contents) catch _ { return none }
  new_token = try Token.parse(entry.new_token)
  var old_tokens = List<Token>()
  for word in entry.old_tokens { old_tokens.push(try Token.parse(word)) }
  var origins = List<Origin>()
  for saved in entry.origins {
    origins.push(Origin { caller: saved.caller, token: try Token.parse(saved.token) })
  }

  if old_tokens.has(new_token) or origins.any(origin => not old_tokens.has(origin.token)) {
    return none
  }

  prove every saved: Entry, recorded: Rotation {
    if is_record_of(contents, saved, recorded) {
      saved == entry and old_tokens == recorded.old_tokens
    }
  }

  // The callers' tokens read back as the old ones do. Without this step, the search takes far
  // longer.
  prove every saved: Entry, recorded: Rotation {
    if is_record_of(contents, saved, recorded) { origins == recorded.origins }
  }

  Rotation {
    old_tokens,
    new_token,
    origins,
    margins: entry.margins,
    may_have_withdrawn: entry.may_have_withdrawn,
    is_undoing: entry.is_undoing,
    returning: entry.returning,
  }
}

pub fn Journal.record(self, name: Str, rotation: Rotation) {
  claim never uses files except [io.save_private]
  claim if succeeds { io.save_private returned _ }

  // What's saved in the token's file has the new token, every old one and who held it.
  claim before io.save_private(to, contents) {
    to == @path_of(name)
      and last json.encode<Entry>(saved) returned text
      and contents == text.bytes
      and is_record_of(contents, saved, rotation)
  }

  entry = Entry {
    old_tokens: rotation.old_tokens.map(token => token.expose()),
    new_token: rotation.new_token.expose(),
    origins: rotation.origins.map(origin => SavedOrigin {
      caller: origin.caller,
      token: origin.token.expose(),
    }),
    margins: rotation.margins,
    may_have_withdrawn: rotation.may_have_withdrawn,
    is_undoing: rotation.is_undoing,
    returning: rotation.returning,
  }

  io.save_private(@path_of(name), json.encode(entry)) catch e { fail Problem.of(e) }
}

spec fn is_record_of(contents: [u8], saved: Entry, rotation: Rotation) -> Bool {
  json.spells(contents, saved)
    and saved.new_token == rotation.new_token.expose()
    and saved.margins == rotation.margins
    and saved.may_have_withdrawn == rotation.may_have_withdrawn
    and saved.is_undoing == rotation.is_undoing
    and saved.returning == rotation.returning
    and saved.old_tokens.size == rotation.old_tokens.size
    and (every at, token in rotation.old_tokens { saved.old_tokens[at] == token.expose() })
    and saved.origins.size == rotation.origins.size
    and every at, origin in rotation.origins {
      saved.origins[at].caller == origin.caller and saved.origins[at].token == origin.token.expose()
    }
}

spec fn is_read_from(read_back: Rotation, contents: [u8]) -> Bool {
  every saved: Entry, recorded: Rotation {
    if is_record_of(contents, saved, recorded) { read_back == recorded }
  }
}

pub fn Journal.forget(self, name: Str) {
  claim never uses files except [io.remove]

  io.remove(@path_of(name)) catch e { fail Problem.of(e) }
}
