# Reviews

## 2027-01-07, of b236fd5
One bug. Nothing that was tried locked a caller out or lost data, apart from the gaps that are listed for the owner. The cases below start from README.md's example, with another check for web.

### Bug: a failed check's report can show the live token
**Input.** Web's check is this program, which prints its setting whole, in one call:

```c
#include <stdio.h>
int main() {
  char line[200];
  fgets(line, 200, fopen("web.env", "r"));
  for (int i = 0; i < 4010; i++) putchar(i % 80 == 79 ? '\n' : '.');
  putchar('\n');
  printf("settings: %s", line);
  fprintf(stderr, "reload failed\n");
  return 1;
}
```

**Right answer.** The report doesn't give the token away. SPEC.md says that tokens never appear in reports, and rule 5 in NOTES.md adds "even if a reload check prints them".

**What it did.** `retoken rotate map.json billing` printed all 64 digits of the new token, which web then held and api accepted:

      | settings: BILLING_TOKEN=d35315c8d312f69ab9093cb6740abfc89489079a3a1923171de34f6291bfareload failed
      | 981

With `raise(SIGKILL)` in place of the `fprintf`, and run by a `sh` script, it showed 61 of the digits and then the shell's `Killed`. That's the kill that NOTES.md means to cover by hiding a token's start. A check that prints `bad token ${BILLING_TOKEN:0:60}...` shows 60.

README.md excepts a token that the check has "split up". But in the first two cases only the C library's buffer split it, at 4,096 bytes, and the check's author can't see that coming. It's rare, since the token has to lie across such a boundary.

### For the owner to decide
Each of these was seen. All but the first are gaps that README.md or NOTES.md names.

1. **A check that logs through a helper can lose the line that says why it failed.** The bash script `exec > >(tee -a log) 2>&1; echo 'reload failed'; exit 3` showed no output in 30 runs of 30, though the log had the line. With a pause of 0.2 s before the `echo` it was shown, but through a shell loop that adds the time it was still lost. Nothing says that lines are missing. The helper counts as a service that isn't waited for. Would a brief wait after a failure be allowed?
2. **Only the settings that the map names are hidden.** `cat web.env; exit 1` showed that file's `ADMIN_TOKEN=…` and `# BILLING_TOKEN=…`, though README.md begins with "Every token in the map's files". A check that renamed both of another token's files and then printed one showed that token too.
3. **A token is printed if a service's JSON file is given as the map** and has `"reload"` in it. `retoken status acl.json` names the token in `{"qZ7kX9wV4j": ["read", "reload"]}`.
4. **A map that's redeployed without a `"journal"` leaves the old token accepted.** After a stopped rotation and a move of the link, `status` said that all was well, and `rotate` said "rotated" with the first token still listed.
5. **A second assignment that isn't seen locks the caller out,** if its check doesn't notice. With `. ./local.env` or `MSG="issue #1" BILLING_TOKEN=old` in web.env, `rotate` exited with 0 and withdrew the token that a shell gets from that file.
6. **A caller that isn't in the map is locked out without a warning,** even if it was in it when the stopped rotation began, or is in another map and has the same token.
7. **A map that another user owns, in a folder of mode 777, has its checks run** by root.
8. **A service that a check left running dies at its next print if the `cat` is killed.**

### Tried, and found right
- 1,200 random outputs against a model of the ticket's rules, in pieces of several sizes, and 200 MB of blanks or empty lines.
- 1,500 random sets of files, with shared files, quotes, blanks, CR LF, repeats and two old tokens. Each rotation was stopped, and then finished, or undone and compared byte for byte.
- 400 runs of `rotate` and `undo` under a timed SIGKILL, four commands at once, two maps on one list, a check that runs `retoken`, and a journal entry cut short.
- Checks that stop themselves, ignore SIGTERM, close their streams or want a terminal. A leftover service survived a later check's timeout, a SIGKILL of `retoken` and the terminal's closing.
- `nohup`, closed streams, an ignored SIGCHLD, 200 leftover services with 40 descriptors, locks on the files, an owner or group that can't be kept, extended attributes, odd and long paths, and repeated names in the map.
- A list of 100,000 tokens took 0.4 s with a failed check. With 100 services that all accept each other's tokens, a rotation took 20 s and `status` 5 s.

Everything ran as root. No real power cut was tried.
