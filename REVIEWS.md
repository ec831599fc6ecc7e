# Reviews

## 2027-01-06, of commit 8fc2ccc

### What I tried
All of it was on the built program.
- 600 random logs and routes files, against a separate check of the totals, the never-called and only-failed lists, files left unjoined, and that shuffling a log and dropping its misses changes no other row. All agreed.
- 500,000 random odd addresses, with no crash and no disagreement between Python and Stet.
- Static files with encoded dots and slashes, queries, upper case and documented neighbors.
- Byte order marks, CR LF, NUL bytes, other log formats, and logs that were cut short, compressed, given twice or reached through a link. Also the report piped back in.
- Long queries, a 50 MB address, deep paths, 2 million lines, and up to a million lines against 3,000 routes. The slowest took 35 s.

### Bugs
**1. A forgotten route goes unreported when it and the numbers beside it have an extension.**

    echo 'GET /users/{id}' > routes
    { seq -f 'GET /users/%g.json' 50; echo 'GET /users/export.json'; } | tmp/main --routes routes

- **Right answer:** "Undocumented routes" has `1  /users/export.json  (or an odd value of a documented parameter)`. NOTES.md says that a plain word is stray if there are three shaped values for it, and this one has fifty. It sets apart only values with different endings, and these all end in `.json`. The program does warn if `.json` is taken off every request, or if the route is `/users/{id}.json`.
- **What it did:** "Undocumented routes" is `(none)`. The templates are `50  /users/{number}.json` and `1  /users/{name}`, so `export` is nowhere in the report.
- **A milder case, with no routes:** `/u/a.json` to `/u/t.json` and `/u/123.json` give `20  /u/{name}` and `1  /u/123.json`, though NOTES.md says that numbers beside names are identifiers too. Without `.json`, all 21 share a row.

### For the owner to decide
I saw each of these. They follow README.md or NOTES.md, or could fairly be wanted, but could hurt a user.

**A route that's in use is listed as never called:**
1. `GET /cart;jsessionid=1A530637289A03B07199A44E8D531427`, as old Java services write it, doesn't call the documented `GET /cart`. It's counted under `/{token}`, with `/login;jsessionid=…` and `/secret;jsessionid=…`, so none of those words is shown.
2. Two requests on one line count as the first alone, and nothing is rejected. That happens when `cat` joins a log that was cut short to the next, as in `h - - [t] "GET /a HTTP/1.1" 200 1h - - [t] "GET /b HTTP/1.1" 200 1`. A log in that format whose lines end in CR alone is one request.
3. An empty log lists every route, with exit code 0. So a failed command earlier in a pipe does too.
4. A rejected line calls nothing. `"GET /search?q=a b HTTP/1.1" 200` is rejected for its space, though queries are ignored. Beside a 500 for `/search`, that route is said to have only failed. Likewise a compressed log after nine good lines on standard input hides its calls, and the list isn't marked unknown.
5. `/users/`, `/Users` and `//users` don't call `/users`.
6. The routes `/users/$id` and `/v:version/a` are taken for words, so `/users/1` and `/v1/a` don't call them.
7. Other formats can be misread with no rejection. The CSV line `/a,200,12` is taken for a path, and `h "GET /a HTTP/1.1" 200 [x] "GET /b"` counts as `/b`.

**A forgotten or unused route is hidden:**

8. A hyphen is part of a `:name`, which no page says. So the routes `/reports/:year-summary` and `/reports/:year-detail` each fit any value. A log of `/reports/2020-summary` and `/reports/secret` has nothing undocumented and nothing uncalled. With `{year}-summary` and `{year}-detail`, it has one of each.
9. Under `/users/{id}`, `/users/export` isn't reported beside just two numbers. Nor is it beside fifty, if `/users/export/status` is documented.
10. Under `/users/{id}`, beside nine numbers, `a.js`, `b.js` and `export.js` become `/users/{file}.js`, which counts as documented.
11. Twenty rarely called words in a folder become `{name}`, and static files count toward the twenty. Ten scripts, ten style sheets and `/s/admin` give the one row `21  /s/{name}`.
12. Words can pass for shapes. `a@2x.png`, `b@2x.png` and `c@2x.jpg` give `/img/{email}`, and `/api/i18n-l10n-a11y-report` alone gives `/api/{token}`.

**Memory:**

13. Depth has no limit, and a stranger chooses it. A 4 MB log of 1,000 misses, each 2,000 segments deep, takes 577 MB.
