# Notes

## Open questions
- **Which settings formats?** SPEC.md names none. For now they are `KEY=value` lines, and files that hold nothing but tokens. JSON and YAML settings are refused.
- **Who are "others"?** For now, users who are neither a settings file's owner nor in its group or ACL. A temporary file has to get the settings file's permissions before it's renamed, so a file that everyone may read or write is refused.
- **Should a rotation that has stopped be reversible?** For now it can only be finished.

## Rules that must always hold
1. Wherever a rotation stops, even at a kill or a power cut, each caller's file holds a token that all its receivers list.
2. No caller is switched until every receiver has confirmed a reload with the new token.
3. An old token stays until every caller has confirmed its reload.
4. A restart goes by what the files hold, and finishes the same rotation. It's only called done when no receiver lists an old token.
5. Tokens never appear in reports, or in temporary files that others can read.
6. The rest of a settings file is left alone: its other settings, other callers' tokens, comments, owner and permissions, including its ACL.
7. A list gains no token but the new one.

## Other rules
- A rotation doesn't begin if a caller is already locked out, or if another token's caller presents the same value to one of its lists.
- The old tokens are whatever the callers present when a rotation begins. Any other token in a list stays.
- A rotation stops at a caller that has neither an old token nor the new one. To go on, put the old one back. Removing MAP.rotations/NAME abandons the rotation, and the tokens that no caller then presents have to be withdrawn by hand.
- `rotate` finishes an unfinished rotation in place of starting one, however long ago that began.
- A file that can't be used holds up its own token. If it's a caller's, it also holds up the tokens that share a list with that one.
- Unless it's run as root, a rotation stops at a file that it has to change and that another user owns, since the save would take the file from them.
- One setting can't present two tokens, or both present and accept. A `key` in the map is refused if it is written as `export KEY`, which could hide that. Services may share a file, and tokens may share a list.
- A token is printable ASCII without spaces, quotes, backticks, commas, `#`, `$`, `\`, brackets or braces, and has `=` only at its end. A key that's set twice is refused.
- A token's name has only letters, digits, `-` and `_`.
- One rotation of a map runs at a time. Another command waits 2 seconds for it, and then exits with 1.
- A reload check has no time limit without `--timeout`. One that's cut short is killed with all that it started, and one that exits may leave a service running.
- A kill can leave a hidden temporary file beside a settings file, open to nobody who can't read that file. The file's next save removes it. That's in the restart, unless the edit has been made by hand meanwhile.
- The map is read, and its links are followed, once, when a command starts.
- MAP.rotations is refused unless it's a folder that only the running user can open.
