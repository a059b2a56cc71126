import server/scenarios { main_host }
import ./helpers { one_token, tokens }
import ./host { Opening, open_to_others }

with scenarios

fn on_machine(work: fn(TokenMap) fails Problem | io.Error) {
  scenarios.run(() => 0, autostart: false, () => main_host().run_function(() => {
    work(TokenMap {
      source: "map.json",
      file: "map.json",
      folder: ".",
      journal: none,
      groups: [],
    }) catch e {
      panic("{e}")
    }
  }))
}

test "a rotation is remembered until it's forgotten, in a private file" {
  on_machine(map => {
    rotation = Rotation { old_tokens: tokens("a b"), new_token: one_token("c") }
    open_or_make(map).record("billing", rotation)
    expect file_details.metadata("map.json.rotations/billing", false)?.mode == 0o600

    journal = open_or_make(map)
    expect journal.unfinished("billing") == rotation and journal.unfinished("audit") is none
    journal.forget("billing")
    expect journal.unfinished("billing") is none
  })
}

// Tokens that differ only in case, in padding or at their ends, and one that's very long.
fn varied_token(seed: u8) -> Token {
  form = ["a", "A", "/+", "k:;|<&>", "x".repeat(300)][seed % 5]
  one_token("{form}{seed / 15}{"=".repeat(seed / 5 % 3)}")
}

test "the tokens that are read back are those that were recorded" (
  seeds: List<u8>,
  last: u8,
  key: Text?,
  may_have_withdrawn: Bool,
  is_undoing: Bool,
) {
  on_machine(map => {
    old_tokens = seeds.filter(seed => seed != last).map(seed => varied_token(seed))
    origins = old_tokens.map(token => Origin {
      caller: Spelling { file: "é \"{token.expose().size}\"", key },
      token,
    })

    returning = origins.map(origin => origin.caller)
    rotation = Rotation {
      old_tokens,
      new_token: varied_token(last),
      origins,
      may_have_withdrawn,
      is_undoing,
      returning,
    }

    open_or_make(map).record("billing", rotation)
    expect open_or_make(map).unfinished("billing") == rotation
  })
}

test "a thousand old tokens are all read back, and aren't mixed with another rotation's" {
  on_machine(map => {
    journal = open_or_make(map)
    old_tokens = List.filled_by(1000, at => one_token("old-{at}"))
    large = Rotation { old_tokens, new_token: Token.generate() }
    small = Rotation { old_tokens: tokens("a"), new_token: Token.generate() }
    journal.record("billing", large)
    journal.record("Billing", small)
    expect journal.unfinished("billing") == large and journal.unfinished("Billing") == small
  })
}

test "a damaged entry is neither quoted nor taken for a missing one" {
  on_machine(map => {
    journal = open_or_make(map)
    io.save(
      "map.json.rotations/billing",
      each(
        "",
        "secret",
        `{"old_tokens":["a"],"new_token":"a"}`,
        `{"old_tokens":["a","b c"],"new_token":"d"}`,
        `{"old_tokens":["a"],"new_token":"b","origins":[{"caller":{"file":"web"},"token":"c"}]}`,
      ),
    )
    expect journal.unfinished("billing") fails Problem {
      message: "/here/map.json.rotations/billing is damaged",
      details: [],
    }
  })
}

test "only one command at a time has the journal" {
  on_machine(map => {
    _first = open_or_make(map)
    expect open_or_make(map) fails Problem {
      message: "another retoken is using this map",
      details: [],
    }
  })
}

test "a named journal isn't opened while a rotation has the one beside the map" {
  on_machine(map => {
    _first = open_or_make(map)
    expect open_or_make(TokenMap { ..map, journal: "state" }) fails Problem { .. }
    expect not io.exists("state")
  })
}

test "a folder that others can use is refused" {
  on_machine(map => {
    _ = open_or_make(map)
    mode = each(0o770, 0o740, 0o720, 0o710, 0o704, 0o702, 0o701)
    open_to_others("map.json.rotations", each(Opening.mode(mode), :owner, :link))
    refusal = Problem {
      message: "map.json.rotations has to be a folder that only this user can open",
    }

    expect open_or_make(map) fails refusal
    expect while_still(map, _ => true) fails refusal
  })
}
