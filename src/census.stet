// What all of a map's files hold, for a report on every token. Each setting is read once, however
// many tokens share it.
import ./phases { Holdings, Receiver }
import ./problem { Problem }
import ./settings_file
import ./token { Token }
import ./token_map { Group, Place, Service, TokenMap }

pub type Census {
  settings: Map<Place, Setting>,
  // For each list, what's wrong with the first of its callers that can't be used.
  hold_ups: Map<Place, Problem>,
}

// A reason has no label, since the map may name one setting in several ways.
type Setting = found(tokens: List<Token>, set: Set<Token>) | refused(reason: Text)

pub fn Census.of(map: TokenMap) -> Census {
  claim are_as_read(result.settings)

  var census = Census { settings: read_settings(map), hold_ups: Map() }
  for group in map.groups {
    _ = group.callers.map(caller => census.presented(caller)) catch problem {
      for receiver in group.receivers { _ = census.hold_ups.get_or_insert(receiver.place, problem) }
      continue
    }
  }

  census
}

fn read_settings(map: TokenMap) -> Map<Place, Setting> {
  claim are_as_read(result)

  var settings = Map<Place, Setting>()
  for service in map.services() {
    if settings.has(service.place) { continue }
    settings[service.place] = read_setting(service)
  }

  settings
}

fn read_setting(service: Service) -> Setting {
  file = settings_file.read(service) catch problem {
    return :refused(problem.message.trim_prefix("{service.label}: "))
  }

  :found(file.tokens, Set.of(file.tokens))
}

// Each setting has just the tokens that were read from it.
spec fn are_as_read(settings: Map<Place, Setting>) -> Bool {
  every place, setting in settings {
    if setting is :found(tokens, set) {
      any settings_file.read(service) returned file {
        service.place == place
          and file.tokens == tokens
          and every token: Token { set.has(token) == tokens.has(token) }
      }
    }
  }
}

// Fails for a token whose rotation couldn't read its files, and with the same problem.
pub fn Census.check(self, group: Group) {
  for service in group.callers + group.receivers { _ = @tokens(service) }
  for caller in group.callers { _ = @presented(caller) }
  for receiver in group.receivers {
    if @hold_ups.get(receiver.place) is some(problem) { fail problem }
  }
}

// A list may be long and shared by every token. So these holdings only say whether it has the
// callers' tokens and those in `also`.
pub fn Census.holdings(self, group: Group, also: [Token] = []) -> Holdings {
  claim if succeeds {
    result.callers.size == group.callers.size
      and result.receivers.size == group.receivers.size
      and phases.accepts_everyone(result) == accepts_everyone(self, group)
  }

  var callers = List<Token>()
  for caller in group.callers { callers.push(@presented(caller)) }
  asked = Set.of(callers + also).keys()
  Holdings {
    callers,
    receivers: group.receivers.map(receiver => Receiver {
      listed: asked.filter(token => @lists(receiver, token)),
    }),
  }
}

pub spec fn accepts_everyone(census: Census, group: Group) -> Bool {
  every caller in group.callers {
    census.settings.get(caller.place) is some(:found([token], _))
      and every receiver in group.receivers {
        census.settings.get(receiver.place) is some(:found(_, listed)) and listed.has(token)
      }
  }
}

fn Census.tokens(self, service: Service) -> [Token] {
  match @settings.get(service.place) else panic("the service isn't in this map") {
    :found(tokens, _) => tokens
    :refused(reason) => fail service.problem(reason)
  }
}

fn Census.presented(self, caller: Service) -> Token {
  claim if succeeds {
    @settings.get(caller.place) is some(:found([token], _)) and token == result
  }

  settings_file.only_token(caller, @tokens(caller))
}

fn Census.lists(self, receiver: Service, token: Token) -> Bool {
  @settings.get(receiver.place) is some(:found(_, set)) and set.has(token)
}
