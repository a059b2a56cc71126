# Reviews

## 2027-01-07, of b236fd5
One bug. Nothing that was tried locked a caller out or lost data, apart from the gaps that are listed for the owner. The cases below start from README.md's example, with another check for web.

### Bug: a failed check's report can show the live token
**Input.** Web's check is this program, which prints its setting whole, in one call:

```c
#include <stdio.h>
int main() {
  char line[200];
  fgets(line, 200, fopen("web.env", "r"));
  for (int i = 0; i < 4010; i++) putchar(i % 80 == 79 ? '\n' : '.');
  putchar('\n');
  printf("settings: %s", line);
  fprintf(stderr, "reload failed\n");
  return 1;
}
```

**Right answer.** The report doesn't give the token away. SPEC.md says that tokens never appear in reports, and rule 5 in NOTES.md adds "even if a reload check prints them".

**What it did.** `retoken rotate map.json billing` printed all 64 digits of the new token, which web then held and api accepted:

      | settings: BILLING_TOKEN=d35315c8d312f69ab9093cb6740abfc89489079a3a1923171de34f6291bfareload failed
      | 981

With `raise(SIGKILL)` in place of the `fprintf`, and run by a `sh` script, it showed 61 of the digits and then the shell's `Killed`. That's the kill that NOTES.md means to cover by hiding a token's start. A check that prints `bad token ${BILLING_TOKEN:0:60}...` shows 60.

README.md excepts a token that the check has "split up". But in the first two cases only the C library's buffer split it, at 4,096 bytes, and the check's author can't see that coming. It's rare, since the token has to lie across such a boundary.

### For the owner to decide
Each of these was seen. All but the first are gaps that README.md or NOTES.md names.

1. **A check that logs through a helper can lose the line that says why it failed.** The bash script `exec > >(tee -a log) 2>&1; echo 'reload failed'; exit 3` showed no output in 30 runs of 30, though the log had the line. With a pause of 0.2 s before the `echo` it was shown, but through a shell loop that adds the time it was still lost. Nothing says that lines are missing. The helper counts as a service that isn't waited for. Would a brief wait after a failure be allowed?
2. **Only the settings that the map names are hidden.** `cat web.env; exit 1` showed that file's `ADMIN_TOKEN=…` and `# BILLING_TOKEN=…`, though README.md begins with "Every token in the map's files". A check that renamed both of another token's files and then printed one showed that token too.
3. **A token is printed if a service's JSON file is given as the map** and has `"reload"` in it. `retoken status acl.json` names the token in `{"qZ7kX9wV4j": ["read", "reload"]}`.
4. **A map that's redeployed without a `"journal"` leaves the old token accepted.** After a stopped rotation and a move of the link, `status` said that all was well, and `rotate` said "rotated" with the first token still listed.
5. **A second assignment that isn't seen locks the caller out,** if its check doesn't notice. With `. ./local.env` or `MSG="issue #1" BILLING_TOKEN=old` in web.env, `rotate` exited with 0 and withdrew the token that a shell gets from that file.
6. **A caller that isn't in the map is locked out without a warning,** even if it was in it when the stopped rotation began, or is in another map and has the same token.
7. **A map that another user owns, in a folder of mode 777, has its checks run** by root.
8. **A service that a check left running dies at its next print if the `cat` is killed.**

### Tried, and found right
- 1,200 random outputs against a model of the ticket's rules, in pieces of several sizes, and 200 MB of blanks or empty lines.
- 1,500 random sets of files, with shared files, quotes, blanks, CR LF, repeats and two old tokens. Each rotation was stopped, and then finished, or undone and compared byte for byte.
- 400 runs of `rotate` and `undo` under a timed SIGKILL, four commands at once, two maps on one list, a check that runs `retoken`, and a journal entry cut short.
- Checks that stop themselves, ignore SIGTERM, close their streams or want a terminal. A leftover service survived a later check's timeout, a SIGKILL of `retoken` and the terminal's closing.
- `nohup`, closed streams, an ignored SIGCHLD, 200 leftover services with 40 descriptors, locks on the files, an owner or group that can't be kept, extended attributes, odd and long paths, and repeated names in the map.
- A list of 100,000 tokens took 0.4 s with a failed check. With 100 services that all accept each other's tokens, a rotation took 20 s and `status` 5 s.

Everything ran as root. No real power cut was tried.

## 2027-01-07, a second review, of ed697a0
Three bugs. The code hasn't changed since the review above, so its bug and gaps are still open. This one looked at failing system calls, a root with fewer rights, maps with many tokens, and earlier versions. The cases start from README.md's example, with checks that succeed unless another is given.

### Bug 1: a save can take a file from its owner, and say nothing
**Input.** Root runs it without the right to give files away, as in a container or a systemd unit that drops CAP_CHOWN:

    chown 1234:1234 web.env    # Its mode is 600.
    setpriv --bounding-set=-chown retoken rotate map.json billing

**Right answer.** It stops at web.env with 1, and leaves that file alone. Rule 6 in NOTES.md keeps a file's owner, and README.md says that every save checks "that its owner can be kept".

**What it did.** It printed `billing: rotated`, exited with 0 and left standard error empty. web.env then belonged to 0:0 with mode 600, so its service's user could no longer read it. The old token was withdrawn, and `status` said "every caller is accepted". If web's check fails, the owner is lost just the same, and `undo` by a full root says "undone" without giving it back.

A full root gets the same result if the change of owner fails, as it would for a user over quota (EDQUOT, injected with strace). With mode 640, the save is rightly refused for 1234:5678, but not for 1234:0.

The mode can be lost too. With `-fowner` in place of `-chown`, 640 became 600 and it exited with 0, after a warning that names no file. And every save silently drops the set-user-ID, set-group-ID and sticky bits, so 2640 became 640.

### Bug 2: `status` takes minutes when many tokens share a list
**Input.** Each client has a token of its own, and the same three receivers list them all:

```python
import json, os, secrets
os.umask(0o77)
tokens = [secrets.token_hex(32) for _ in range(1000)]
open("c.env", "w").write("".join(f"C{i}_TOKEN={t}\n" for i, t in enumerate(tokens)))
for r in range(3): open(f"r{r}.env", "w").write("ACCEPTED=" + ",".join(tokens) + "\n")
service = lambda file, key: {"file": file, "key": key, "reload": ["true"]}
json.dump({"tokens": {f"t{i}": {
  "callers": [service("c.env", f"C{i}_TOKEN")],
  "receivers": [service(f"r{r}.env", "ACCEPTED") for r in range(3)],
} for i in range(1000)}}, open("map.json", "w"))
```

**Right answer.** `retoken status map.json` answers in seconds. Those are four settings files, of 265 KB in all. README.md warns that shared lists slow a rotation, but gives no cost for `status`.

**What it did.** It took 9.5 minutes, with the release build.

| The callers' tokens are in | Tokens | `status` | `rotate` of one token |
|-|-|-|-|
| one file | 200 | 4 s | 0.3 s |
| one file | 400 | 29 s | 0.9 s |
| one file | 1,000 | 570 s | 6 s |
| a file each | 500 | 4 s | 0.3 s |
| a file each | 1,000 | 20 s | 0.5 s |
| a file each | 3,000 | 274 s | 1.5 s |

The two longest ran beside other tests. A few lines of Python check the last row's files in 0.4 s. While a slow `status` runs, `rotate` exits with 1 and "another retoken is using this map", so a scheduled `status` can hold off an urgent rotation.

### Bug 3: a report shows a base64 token that has lost its padding
This is close to the first review's bug, but it needs no rare coincidence, and the token arrives in one piece.

**Input.** The old token is `ZD9PnLUl8kzZKtn60HJO6QRXwDiNffiHc5j4MVgEQeo=`. Any 32 bytes in base64 end with `=`. Api's check reads its list in a common way, which drops that and all after it:

    for t in $(cut -d= -f2 api.env | tr , ' '); do echo "token $t was refused"; done; exit 1

**Right answer.** The token is hidden. SPEC.md says that tokens never appear in reports. README.md excepts one that's "encoded or split up", but the padding holds none of the secret.

**What it did.** It showed the token that web still held and api still accepted:

      | token ############ was refused
      | token ZD9PnLUl8kzZKtn60HJO6QRXwDiNffiHc5j4MVgEQeo was refused

### For the owner to decide
Each of these was seen, and none is in the list above.

1. **An undo can lock out a running caller after the files are restored from a backup.** A rotation stopped in phase 3, when api had loaded its list without the old token. Both files were then restored. `undo` skipped its first phase, as its rules say, and so reloaded web with the old token while api still ran with only the new one. Web's check tried its token and failed, so no `undo` ever reached api. Should the first phase run if a rotation may have begun to withdraw?
2. **A timeout kills a service that the check has just restarted,** even one that's detached by `setsid`, with its output redirected. So does a check's death by a signal. NOTES.md says so, but README.md and the error don't, and a receiver is left down for all its callers.
3. **A journal that can't be reached looks empty.** With `"journal": "state/j"` and a stopped rotation, the folder that the link `state` leads to was moved away, as if a disk were missing. `status` exited with 0, and `undo` said that there was nothing to undo. Only `rotate` reported it.
4. **A read-only settings file stops a rotation halfway.** Without root's right to override modes, a web.env of mode 400 gave "access is denied" after api had been changed, though the running user owned the file and its folder. Secrets often have that mode, and README.md doesn't mention it.
5. **If `retoken` is suspended past `--timeout`, a check's verdict depends on how much it prints,** against rule 16. A check of 0.4 s confirmed with one line, and "timed out" with `seq 100000`. That errs on the safe side.
6. **A check doesn't get the variables whose names begin with `STET_`,** so neither does a service that it restarts. Nothing says so.
7. **A failed check counted as confirmed under one injected fault.** With EIO on one `read` of `retoken`'s, a check that exited with 1 was reported as reloaded, and the old token was withdrawn. The toolchain's helper process exits with 0 and sends the check's status over a socket, so this looks like a fault of the toolchain. No real cause for it was found, and killing that helper rightly fails the check.

### Tried, and found right
- 1,405 runs of `rotate` and `undo` with EIO injected into one real system call, and 600 under a timed SIGINT, SIGTERM or SIGHUP, each with a restart if it stopped. The files and the services' loaded copies were checked for lockouts, and the reports for tokens. Only bug 1 and gap 7 came of it, and lost extended attributes when their own calls failed.
- Rotations left by real builds of 55bca9e and eab6694 were finished, and undone byte for byte. Those builds call this one's entry damaged, as README.md says.
- A check that stops and restarts the service which an earlier check left, and one that signals its own group. A check's limits and signal settings are the operator's, and it gets no input or stray descriptor.
- A link, a hard link, a folder, a pipe and another user's open file, each planted under a save's temporary name. None was written through. Files that only resemble temporaries were kept.
- One list reached by two links through a folder whose name isn't UTF-8, files in /dev/shm, a umask of 777, a full standard output, odd names and time limits, and 14 wrong or odd maps.

Everything ran as root, in some cases with one capability dropped. No other user and no real power cut were tried.
