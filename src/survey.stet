// What all of a token's files hold right now.
import ./phases { Holdings, Receiver }
import ./settings_file { SettingsFile }
import ./token_map { Group, TokenMap }

pub data Survey { holdings: Holdings, callers: List<SettingsFile>, receivers: List<SettingsFile> }

pub fn inspect(map: TokenMap, group: Group) -> Survey {
  callers = group.callers.map(service => settings_file.read(service))
  receivers = group.receivers.map(service => settings_file.read(service))
  holdings = Holdings {
    callers: callers.map(file => file.presented()),
    receivers: receivers.map(file => Receiver {
      listed: file.tokens,
      needed_by_others: map.other_callers(group, file.service)
        .map(service => settings_file.read(service).presented()),
    }),
  }

  Survey { holdings, callers, receivers }
}

// A line for each receiver that doesn't list a caller's token.
pub fn Survey.lockouts(self) -> List<Text> {
  @holdings.lockouts().map(((caller, receiver)) => {
    "{@receivers[receiver].service.label} doesn't list the token in {@callers[caller].service.label}"
  })
}
