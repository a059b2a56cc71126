# Notes

## Rules that must always hold
1. Wherever a rotation or an undo stops, even at a kill or a power cut, each caller's file holds a token that all its receivers list.
2. No caller is switched until every receiver has confirmed a reload with the new token.
3. An old token stays until every caller has confirmed its reload.
4. A restart goes by what the files hold, and finishes the same rotation or undo. A rotation is only called done when no receiver lists an old token, and an undo when no file has the new one.
5. Tokens never appear in reports, or in temporary files that others can read. A failed check's report never shows 8 characters in a row that the check printed from one of the map's or the journal's tokens. Others are users who are neither a settings file's owner nor in its group or ACL.
6. The rest of a settings file is left alone: its other settings, other callers' tokens and comments. No command leaves it with another owner, group, mode or ACL, even if it's killed.
7. A list gains no token but the new one.
8. A restart that finds a caller on an unknown token changes no file and runs no check.
9. No check is run from a map that every user may write.
10. With a journal named in the map, a stopped rotation is finished from any copy of that map, and every old token is withdrawn.
11. An undo switches no caller back until every receiver has confirmed a reload, and the new token stays until every caller has.
12. An undo adds no token to any list, and each caller gets back its own.
13. Once an undo has begun, even if it's killed, the new token is never again added to a list or given to a caller.
14. A refused undo changes no file, runs no check, prints no progress and hasn't begun.
15. After an undo, the settings files are byte for byte as before the rotation, if nothing else has edited them.
16. Whether a check confirms depends only on how it ends, however much it prints.
17. A service that a check leaves running isn't waited for, and keeps running even if it prints after `retoken` has exited.
18. Once a rotation has withdrawn an old token, even if it was then killed, no undo of it begins.

## Other rules
- A rotation doesn't begin if a caller is already locked out, or if another token's caller presents the same value to one of its lists.
- Nor does it begin if another name's unfinished rotation is replacing its callers' tokens on one of its lists, as after a renaming, or if any entry in the journal is damaged.
- No old token is withdrawn from a list while another token's caller presents it, or the new one, to that list.
- The old tokens are whatever the callers present when a rotation begins. Any other token in a list stays.
- A running rotation stops when it comes to switch a caller that has neither an old token nor the new one.
- `rotate` finishes an unfinished rotation in place of starting one, however long ago that began, unless its undo has begun.
- A switch drops the blanks around a caller's token, since a service may take them as part of it. An undo puts them back, unless an earlier version dropped them or the entry has been reformatted since.
- An undo that skipped its first phase stops if a caller then turns up on the new token. The next run begins with that phase.
- A running undo stops at a caller that has neither an old token nor the new one, at a list that has lost a token which a caller would end with, and at a file that has the new token again after its step.
- After a withdrawal, `undo` only says to run `rotate` if the files give it no other reason to refuse.
- An undo's refusals also apply when it's resumed, and it then stays unfinished.
- Another token's caller that presents the new token doesn't make `undo` refuse. It stops the third phase, at the first list that they share and that has that token.
- The third phase also stops if a caller that the undo had found on the new token has left this token's entry, and another token's caller presents an old token to that list. It may be the same service, still running with the new token.
- An unfinished undo is called a rotation where it holds up another name or another journal, and where `status` finds that the map no longer has its name.
- A file that can't be used holds up its own token. If it's a caller's, it also holds up the tokens that share a list with that one. A path that the user may not follow holds up the whole map, since it could lead to a shared list.
- One setting can't present two tokens, or both present and accept. A `key` in the map is refused if it is written as `export KEY`, which could hide that. Services may share a file, and tokens may share a list.
- A token is printable ASCII without spaces, quotes, backticks, commas, `#`, `$`, `\`, brackets or braces, and has `=` only at its end. A value that has one of `;&|<>()` needs quotes.
- A key is refused if a shell's declaration sets it in another form than `export KEY=value`. In the search for a second assignment, only ASCII letters make a longer name, and a blank is a space, a tab or a carriage return.
- A new token goes at the end of a list, after a space only if every comma there has one.
- A token's name has only letters, digits, `-` and `_`.
- One rotation or undo runs at a time for each journal. Another command waits 2 seconds for it, and then exits with 1.
- A reload check has no time limit without `--timeout`. One that's cut short is killed with all that it started, and one that exits may leave a service running.
- The tokens that are hidden are those in the journal, those in the step's files before the check, and those in all the map's files after it. If a setting can't be parsed, every word outside its file's comment lines is hidden. A missing file has none.
- If one of those files can't be read, or an entry in the journal is damaged, a line that says so takes the output's place.
- If /bin/chmod can't change the mode of a check's pipe, the check is run all the same, with no warning.
- No output is shown for a check that's stopped because `retoken` got a signal.
- What a service prints between its start and its check's end counts as the check's output.
- A kill can leave a hidden temporary file beside a settings file, open to nobody who couldn't read that file at the time. The restart removes it, and may remove other abandoned saves in that folder.
- The map is read, and its links are followed, before each step. A rotation or an undo stops if its own token's entry has changed, and a restart goes on with the new entry.
- A mistake in the map is only located by name if the file has a `"reload"` in it, since another file's names may be tokens.
- The journal is refused unless it's a folder, and not a link, that only the running user can open. Links on the way to it are followed once, when `rotate` or `undo` starts. Only `rotate` makes it, and any missing folders above it, with mode 700.
- A map may name MAP.rotations itself as its journal. If it names another, then any token's entry in MAP.rotations, even a damaged one, holds up the whole map. So does a rotation that's running there, or a MAP.rotations that can't be listed.
