import ./helpers { holdings, one_token, tokens }
import ./phases { Origin }
import ./token_map { Place }

// A caller, which is written `file` or `file:KEY`.
fn service(word: Str) -> Service {
  (file, key) = word.cut(':')
  spelling = Spelling { file, key }
  Service { label: word, spelling, place: Place { file: "/same", key }, reload: ["true"] }
}

// web began with the first old token, and cron with the last.
fn rotation(old_words: Str = "one two") -> Rotation {
  old_tokens = tokens(old_words)
  origins: List<Origin> = [
    Origin { caller: service("web:K").spelling, token: old_tokens[0] },
    Origin { caller: service("cron").spelling, token: old_tokens[old_tokens.size - 1] },
  ]

  Rotation { old_tokens, new_token: one_token("new"), origins }
}

fn planned(
  found: Holdings,
  callers: Str = "web:K cron",
  undone: Rotation = rotation(),
) -> Reversal {
  plan(undone, callers.words().map(word => service(word)), found)
}

fn switched() -> Holdings { holdings("new new", ["one two other new", "new two one"]) }

test "the three phases give each caller its own token, and take only the new one from the lists" {
  undo = planned(switched())
  var now = undo.after(:confirm(1), undo.after(:confirm(0), switched()))
  expect undo.confirms_receivers and now == switched()
  for step in [Step.switch_back(0), :switch_back(1), :withdraw(0), :withdraw(1)] {
    expect not is_undone(rotation(), now)
    now = undo.after(step, now)
    expect undo.after(step, now) == now
  }

  expect now == holdings("one two", ["one two other", "two one"]) and is_undone(rotation(), now)
}

test "a caller is known by its file and key, and not by its place in the map" {
  expect planned(switched(), "cron web:K").after(:switch_back(0), switched()).callers
    == tokens("two new")
  expect planned(switched(), "cron {each("web", "web:L", "./web:K")}") fails :unknown_origin(1)
}

test "a caller that wasn't noted gets back the old token if there's only one" {
  undo = planned(switched(), "late cron", each(rotation("two"), Rotation {
    ..rotation("two"),
    origins: [],
  }))

  expect undo.after(:switch_back(0), switched()).callers == tokens("two new")
}

test "a caller on an old token keeps it, even if it's another's or it wasn't noted" {
  found = holdings("two new", ["two new"])
  expect planned(found, "{each("web:K", "late")} cron").after(:switch_back(0), found) == found
}

test "an undo is refused for an unknown token, or one that a list has lost" {
  expect planned(holdings("new mine", ["one two new mine"])) fails :unknown_token(1)
  expect planned(holdings("new new", ["one two new", "one new"])) fails :old_token_missing(1, 1)
  expect planned(holdings("one two", ["two"])) fails :old_token_missing(0, 0)
}

test "an undo is refused after a withdrawal, though what the files show is named first" {
  late = Rotation { ..rotation(), may_have_withdrawn: true }
  expect planned(each(switched(), holdings("one two", ["one two"])), undone: late) fails :withdrawn
  expect planned(holdings("new mine", ["one two new"]), undone: late) fails :unknown_token(1)
  expect planned(holdings("new new", ["new"]), undone: late) fails :old_token_missing(0, 0)
}

test "no caller is switched back if the receivers weren't asked to confirm" {
  undo = planned(holdings("one two", ["one two new"]))
  expect not undo.confirms_receivers
  expect undo.after(:switch_back(0), holdings("new two", ["one two new"])) fails :switched_again(0)
}

test "a step is refused if the files no longer show the earlier ones" {
  undo = planned(switched())
  expect undo.after(each(Step.switch_back(1), :withdraw(0)), switched()) fails :switched_again(0)
  expect undo.after(
    :withdraw(1),
    holdings("one two", ["one two new", "one two new"]),
  ) fails :new_token_back(0)
}

test "a step is refused if a token has been lost or replaced since the undo began" {
  undo = planned(switched())
  step = each(Step.confirm(0), :switch_back(1), :withdraw(0))
  expect undo.after(step, holdings("one two", ["one new"])) fails :old_token_missing(0, 1)
  expect undo.after(step, holdings("one mine", ["one mine new"])) fails :unknown_token(1)
}

test "the new token isn't withdrawn from another token's caller, though it may share an old one" {
  undo = planned(switched())
  var found = holdings("one two", ["one two new"])
  found.receivers[0].needed_by_others = tokens("one")
  expect undo.after(:withdraw(0), found).receivers[0].listed == tokens("one two")
  found.receivers[0].needed_by_others = tokens("new")
  expect undo.after(:withdraw(0), found) fails :new_token_shared(0)
}
