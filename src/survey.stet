// What all of a token's files hold right now.
import ./phases { Holdings, Obstacle, Receiver, Step }
import ./settings_file { SettingsFile }
import ./token_map { Group, TokenMap }

pub data Survey { holdings: Holdings, callers: List<SettingsFile>, receivers: List<SettingsFile> }

pub fn inspect(map: TokenMap, group: Group) -> Survey {
  callers = group.callers.map(service => settings_file.read(service))
  receivers = group.receivers.map(service => settings_file.read(service))
  holdings = Holdings {
    callers: callers.map(file => file.presented()),
    receivers: receivers.map(file => Receiver {
      listed: file.tokens,
      needed_by_others: map.other_callers(group, file.service)
        .map(service => settings_file.read(service).presented()),
    }),
  }

  Survey { holdings, callers, receivers }
}

// A line for each receiver that doesn't list a caller's token.
pub fn Survey.lockouts(self) -> List<Text> {
  @holdings.lockouts().map(((caller, receiver)) => {
    "{@receivers[receiver].service.label} doesn't list the token in {@callers[caller].service.label}"
  })
}

pub fn Survey.file_for(self, step: Step) -> read SettingsFile {
  match step {
    :add(receiver) | :withdraw(receiver) => @receivers[receiver]
    :switch(caller) => @callers[caller]
  }
}

pub fn Survey.explain(self, obstacle: Obstacle) -> Text {
  match obstacle {
    :new_token_missing(at) => "{@receivers[at].service.label} no longer lists the new token"
    :unknown_token(at) => "{@callers[at].service.label} has neither the old token nor the new one"
    :not_switched(at) => "{@callers[at].service.label} no longer has the new token"
    :still_needed(at) =>
      "another token's caller presents the same old token to {@receivers[at].service.label}"
  }
}
