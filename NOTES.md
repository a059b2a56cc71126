# Notes

## Open questions
- **Which settings formats?** SPEC.md names none. For now they are `KEY=value` lines, and files that hold nothing but tokens. JSON and YAML settings are refused.
- **Who are "others"?** For now, users who are neither a settings file's owner nor in its group or ACL. A temporary file has to get the settings file's permissions before it's renamed, so a file that everyone may read or write is refused.
- **Should a rotation that has stopped be reversible?** For now it can only be finished.

## Rules that must always hold
1. Wherever a rotation stops, even at a kill or a power cut, each caller's file holds a token that all its receivers list.
2. No caller is switched until every receiver has confirmed a reload with the new token.
3. An old token stays until every caller has confirmed its reload.
4. A restart goes by what the files hold, and finishes the same rotation. It's only called done when no receiver lists an old token.
5. Tokens never appear in reports, or in temporary files that others can read.
6. The rest of a settings file is left alone: its other settings, other callers' tokens, comments, owner and permissions.
