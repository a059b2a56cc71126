// What all of a map's files hold, for a report on every token. Each setting is read once, however
// many tokens share it.
import ./phases { Holdings, Phase, Receiver, Rotation }
import ./problem { Problem }
import ./reversal
import ./settings_file
import ./survey
import ./token { Token }
import ./token_map { Group, Place, Service, TokenMap }

pub type Census {
  settings: Map<Place, Setting>,
  // For each list, what's wrong with the first of its callers that can't be used.
  hold_ups: Map<Place, Problem>,
}

// A reason has no label, since the map may name one setting in several ways.
type Setting = found(tokens: List<Token>, set: Set<Token>) | refused(reason: Text)

pub fn Census.of(map: TokenMap) -> Census {
  claim are_as_read(result.settings)

  var census = Census { settings: read_settings(map), hold_ups: Map() }
  for group in map.groups {
    problem = census.first_bad_caller(group) else continue
    for receiver in group.receivers { _ = census.hold_ups.get_or_insert(receiver.place, problem) }
  }

  census
}

fn read_settings(map: TokenMap) -> Map<Place, Setting> {
  claim are_as_read(result)

  var settings = Map<Place, Setting>()
  for service in map.services() {
    if settings.has(service.place) { continue }
    settings[service.place] = read_setting(service)
  }

  settings
}

fn read_setting(service: Service) -> Setting {
  file = settings_file.read(service) catch refusal { return :refused(refusal.reason) }
  :found(file.tokens, Set.of(file.tokens))
}

// Each setting has just the tokens that were read from it.
spec fn are_as_read(settings: Map<Place, Setting>) -> Bool {
  every place, setting in settings {
    if setting is :found(tokens, set) {
      any settings_file.read(service) returned file {
        service.place == place
          and file.tokens == tokens
          and every token: Token { set.has(token) == tokens.has(token) }
      }
    }
  }
}

// What's wrong with the first of the group's callers that doesn't present exactly one token.
fn Census.first_bad_caller(self, group: Group) -> Problem? {
  for caller in group.callers {
    match @setting(caller) {
      :found([_], _) => {}
      :found(tokens, _) => return settings_file.not_one_token(caller, tokens.size)
      :refused(reason) => return caller.problem(reason)
    }
  }

  none
}

// Fails for a token whose rotation couldn't read its files, and with the same problem. The
// questions below can only be asked about a group that has passed.
pub fn Census.check(self, group: Group) {
  for service in group.callers + group.receivers {
    if @setting(service) is :refused(reason) { fail service.problem(reason) }
  }

  if @first_bad_caller(group) is some(problem) { fail problem }
  for receiver in group.receivers {
    if @hold_ups.get(receiver.place) is some(problem) { fail problem }
  }
}

// A line for each receiver that doesn't list a caller's token.
pub fn Census.lockouts(self, group: Group) -> List<Text> {
  claim result.is_empty() == @accepts_everyone(group)

  var lines = List<Text>()
  for caller in group.callers {
    token = @presented(caller)
    for receiver in group.receivers {
      if not @lists(receiver, token) { lines.push(survey.describe_lockout(caller, receiver)) }
    }
  }

  lines
}

pub spec fn Census.accepts_everyone(self, group: Group) -> Bool {
  every caller in group.callers {
    @settings.get(caller.place) is some(:found([token], _)) and every receiver in group.receivers {
      @settings.get(receiver.place) is some(:found(_, listed)) and listed.has(token)
    }
  }
}

pub fn Census.phase(self, group: Group, rotation: Rotation) -> Phase {
  rotation.phase(@excerpt(group, rotation))
}

pub fn Census.can_undo(self, group: Group, rotation: Rotation) -> Bool {
  _ = reversal.plan(rotation, group.callers, @excerpt(group, rotation)) catch _ { return false }
  true
}

// A list may be long and shared by every token, so this only has the callers' tokens and the
// rotation's. Nor does it say what other tokens' callers need. That's enough for the two questions
// above, but a step that went by it would lock callers out, so it mustn't leave this module.
fn Census.excerpt(self, group: Group, rotation: Rotation) -> Holdings {
  claim result.callers.size == group.callers.size
    and result.receivers.size == group.receivers.size
    and phases.accepts_everyone(result) == @accepts_everyone(group)

  var callers = List<Token>()
  for caller in group.callers { callers.push(@presented(caller)) }
  asked = Set.of(callers + rotation.old_tokens + [rotation.new_token]).keys()
  Holdings {
    callers,
    receivers: group.receivers.map(receiver => Receiver {
      listed: asked.filter(token => @lists(receiver, token)),
    }),
  }
}

fn Census.setting(self, service: Service) -> read Setting {
  @settings.get(service.place) else panic("the service isn't in this map")
}

fn Census.presented(self, caller: Service) -> Token {
  claim @settings.get(caller.place) is some(:found([token], _)) and token == result

  :found([token], _) = @setting(caller) else panic("the group hasn't been checked")
  token
}

fn Census.lists(self, receiver: Service, token: Token) -> Bool {
  @settings.get(receiver.place) is some(:found(_, set)) and set.has(token)
}
