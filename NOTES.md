# Notes

## Rules that must always hold
1. Wherever a rotation or an undo stops, even at a kill or a power cut, each caller's file holds a token that all its receivers list.
2. No caller is switched, or switched back, until every receiver has confirmed a reload with the token that it's to get. No token is withdrawn until every caller has confirmed its reload.
3. A rotation adds no token to a list but the new one. An undo adds none, and gives each caller back its own.
4. A restart goes by what the files hold, and finishes the same rotation or undo, from any copy of a map that names its journal. A rotation is only called done when no receiver lists an old token, and an undo when no file has the new one.
5. A restart that finds a caller on an unknown token, or an undo that's refused, changes no file, runs no check and prints no progress. A refusal never begins an undo.
6. Once a rotation has withdrawn an old token, no undo of it begins. Once an undo has begun, the new token is never again added to a list or given to a caller. Both hold after a kill.
7. Tokens never appear in reports, or in temporary files that others can read. A failed check's report never shows 8 characters in a row that the check printed from one of the map's or the journal's tokens. Others are users who are neither a settings file's owner nor in its group or ACL.
8. The rest of a settings file is left alone: its other settings, other callers' tokens and comments. No command leaves it with another owner, group, ACL or mode, including its set-ID and sticky bits, even if it's killed. After an undo it's byte for byte as before the rotation, if nothing else has edited it.
9. No check is run from a map that every user may write.
10. Whether a check confirms depends only on how it ends, however much it prints.
11. A service that a check leaves running isn't waited for, and keeps running even if it prints after `retoken` has exited.

## Other rules
### The map
- A token's name has only letters, digits, `-` and `_`.
- One setting can't present two tokens, or both present and accept. A `key` is refused if it's written as `export KEY`, which could hide that. Services may share a file, and tokens may share a list.
- The map is read, and its links are followed, before each step. A rotation or an undo stops with 1 if its own token's entry has changed or every user may now write the map. A restart goes on with the new entry.
- A file that can't be used holds up its own token. If it's a caller's, it also holds up the tokens that share a list with that one. A path that the user may not follow holds up the whole map, since it could lead to a shared list.

### Settings files
- A token is printable ASCII without spaces, quotes, backticks, commas, `#`, `$`, `\`, brackets or braces, and has `=` only at its end. A value that has one of `;&|<>()` needs quotes.
- A key is refused if a shell's declaration sets it in another form than `export KEY=value`. So is one that any other line has directly before `=` or `+=`, unless it's directly after an ASCII letter, a digit, `_`, `.` or `-`. That search skips comments, which begin at a `#` that starts a line or follows a space, a tab or a carriage return.
- A new token goes at the end of a list, after a space only if every comma there has one.
- A switch drops the blanks around a caller's token, since a service may take them as part of it. An undo puts them back, unless the entry has been reformatted since.
- A kill can leave a hidden temporary file beside a settings file. The restart removes it, and may remove other abandoned saves in that folder.

### Rotating
- The old tokens are whatever the callers present when a rotation begins. Any other token in a list stays.
- A rotation doesn't begin if a caller is already locked out, if another token's caller presents the same value to one of its lists, or if any entry in the journal is damaged. Nor does it if another name's unfinished rotation is replacing its callers' tokens on one of its lists, as after a renaming.
- Each phase of a rotation or an undo goes in the map's order. It stops at a caller that has an unknown token, or if the files show that an earlier step's work has been reversed.
- No old token is withdrawn from a list while another token's caller presents it, or the new one, to that list.

### Undoing
- A caller is known by its `file` and `key`, as the map writes them. If it has joined the map since, or an earlier version began the rotation, it gets back the old token if there's only one. A caller on an old token keeps it.
- An undo's refusals also apply when it's resumed, and it then stays unfinished. After a withdrawal, it only says to run `rotate` if the files give it no other reason to refuse.
- A running undo stops at a list that has lost a token which a caller would end with. If it skipped its first phase, it also stops if a caller turns up on the new token, and the next run begins with that phase.
- Another token's caller that presents the new token doesn't make `undo` refuse, but stops the third phase at the first list that they share and that has that token. So does one that presents an old token, if a caller that the undo had found on the new token has left this token's entry. It may be the same service, still running with the new token.
- An unfinished undo holds up all that an unfinished rotation would. It's called a rotation where it holds up another name or another journal, and where `status` finds that the map no longer has its name.

### The journal
- One rotation or undo runs at a time for each journal. Another command waits 2 seconds for it, and then exits with 1.
- The journal is refused unless it's a folder, and not a link, that only the running user can open. Only `rotate` makes it, and any missing folders above it, with mode 700.
- A running rotation or undo keeps the journal that it began with, even if the map or a link on the way to it is changed.
- A map may name MAP.rotations itself as its journal. If it names another, then even a damaged entry in MAP.rotations holds up the whole map. So does a rotation that's running there, or a MAP.rotations that can't be listed.

### A check's output
- The report drops empty lines, and blanks at a line's end. A line is cut after 200 characters, a tab becomes a space, and other control characters and invalid bytes become U+FFFD. Hiding comes before the cut, and finds `Authorization: Basic ` in any letter case.
- The tokens that are hidden are those in the journal, those in the step's files before the check, and those in all the map's files after it. If a setting can't be parsed, every word outside its file's comment lines is hidden. A missing file has none.
- If one of those files can't be read, or an entry in the journal is damaged, a line that says so takes the output's place. No output is shown for a check that's stopped because `retoken` got a signal.
- What a service prints between its start and its check's end counts as the check's output. None of it goes to the disk, and another user can't open the pipe to read it.
- If /bin/chmod fails on the pipe, the check is run all the same, with no warning. If the shell that starts the `cat` fails, there is a warning.
