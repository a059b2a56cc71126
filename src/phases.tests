import ./helpers { holdings, one_token, tokens }

fn rotation() -> Rotation {
  Rotation { old_tokens: tokens("old"), new_token: one_token("new") }
}

test "the three steps replace the old token, and leave the others" {
  added = rotation().after(:add(0), holdings("old", ["old other"]))
  expect added == holdings("old", ["old other new"])
  switched = rotation().after(:switch(0), added)
  expect switched == holdings("new", ["old other new"])
  expect rotation().after(:withdraw(0), switched) == holdings("new", ["other new"])
}

test "a list that has been emptied gets the new token, and none from another list" {
  expect rotation().after(:add(1), holdings("old", ["other old new", ""]))
    == holdings("old", ["other old new", "new"])
}

test "repeating a step changes nothing" {
  done = holdings("new", ["new"])
  expect rotation().after(each(Step.add(0), Step.switch(0), Step.withdraw(0)), done) == done
}

test "a token that's listed twice is withdrawn twice" {
  expect rotation().after(:withdraw(0), holdings("new", ["old new old"]))
    == holdings("new", ["new"])
}

test "a step that's out of turn is refused" {
  expect rotation().after(:switch(0), holdings("old", ["old new", "old"])) fails :new_token_missing(
    1
  )
  expect rotation().after(:withdraw(0), holdings("new old", ["old new"])) fails :not_switched(1)
  expect rotation().after(:withdraw(0), holdings("new", ["old"])) fails :new_token_missing(0)
}

test "a step is refused if an earlier one in its phase has been undone" {
  expect rotation().after(:add(1), holdings("old", ["old", "old"])) fails :new_token_missing(0)
  expect rotation().after(:switch(1), holdings("old old", ["old new"])) fails :not_switched(0)
  restored = holdings("new", ["old new", "old new"])
  expect rotation().after(:withdraw(1), restored) fails :old_token_back(0)
}

test "a token that someone put in a caller's file by hand isn't overwritten" {
  expect rotation().after(:switch(0), holdings("mine", ["old new mine"])) fails :unknown_token(0)
}

test "an old token isn't withdrawn from another token's callers" {
  var shared_list = holdings("new", ["old new"])
  shared_list.receivers[0].needed_by_others = tokens("old")
  expect rotation().after(:withdraw(0), shared_list) fails :old_token_shared(0)
}
