# Reviews

## 2027-01-06, of commit 8fc2ccc

### What I tried
All of it was on the built program.
- 600 random logs and routes files, against a separate check of the totals, the never-called and only-failed lists, files left unjoined, and that shuffling a log and dropping its misses changes no other row. All agreed.
- 500,000 random odd addresses, with no crash and no disagreement between Python and Stet.
- Static files with encoded dots and slashes, queries, upper case and documented neighbors.
- Byte order marks, CR LF, NUL bytes, other log formats, and logs that were cut short, compressed, given twice or reached through a link. Also the report piped back in.
- Long queries, a 50 MB address, deep paths, 2 million lines, and up to a million lines against 3,000 routes. The slowest took 35 s.

### Bugs
**1. A forgotten route goes unreported when it and the numbers beside it have an extension.**

    echo 'GET /users/{id}' > routes
    { seq -f 'GET /users/%g.json' 50; echo 'GET /users/export.json'; } | tmp/main --routes routes

- **Right answer:** "Undocumented routes" has `1  /users/export.json  (or an odd value of a documented parameter)`. NOTES.md says that a plain word is stray if there are three shaped values for it, and this one has fifty. It sets apart only values with different endings, and these all end in `.json`. The program does warn if `.json` is taken off every request, or if the route is `/users/{id}.json`.
- **What it did:** "Undocumented routes" is `(none)`. The templates are `50  /users/{number}.json` and `1  /users/{name}`, so `export` is nowhere in the report.
- **A milder case, with no routes:** `/u/a.json` to `/u/t.json` and `/u/123.json` give `20  /u/{name}` and `1  /u/123.json`, though NOTES.md says that numbers beside names are identifiers too. Without `.json`, all 21 share a row.

### For the owner to decide
I saw each of these. They follow README.md or NOTES.md, or could fairly be wanted, but could hurt a user.

**A route that's in use is listed as never called:**
1. `GET /cart;jsessionid=1A530637289A03B07199A44E8D531427`, as old Java services write it, doesn't call the documented `GET /cart`. It's counted under `/{token}`, with `/login;jsessionid=…` and `/secret;jsessionid=…`, so none of those words is shown.
2. Two requests on one line count as the first alone, and nothing is rejected. That happens when `cat` joins a log that was cut short to the next, as in `h - - [t] "GET /a HTTP/1.1" 200 1h - - [t] "GET /b HTTP/1.1" 200 1`. A log in that format whose lines end in CR alone is one request.
3. An empty log lists every route, with exit code 0. So a failed command earlier in a pipe does too.
4. A rejected line calls nothing. `"GET /search?q=a b HTTP/1.1" 200` is rejected for its space, though queries are ignored. Beside a 500 for `/search`, that route is said to have only failed. Likewise a compressed log after nine good lines on standard input hides its calls, and the list isn't marked unknown.
5. `/users/`, `/Users` and `//users` don't call `/users`.
6. The routes `/users/$id` and `/v:version/a` are taken for words, so `/users/1` and `/v1/a` don't call them.
7. Other formats can be misread with no rejection. The CSV line `/a,200,12` is taken for a path, and `h "GET /a HTTP/1.1" 200 [x] "GET /b"` counts as `/b`.

**A forgotten or unused route is hidden:**

8. A hyphen is part of a `:name`, which no page says. So the routes `/reports/:year-summary` and `/reports/:year-detail` each fit any value. A log of `/reports/2020-summary` and `/reports/secret` has nothing undocumented and nothing uncalled. With `{year}-summary` and `{year}-detail`, it has one of each.
9. Under `/users/{id}`, `/users/export` isn't reported beside just two numbers. Nor is it beside fifty, if `/users/export/status` is documented.
10. Under `/users/{id}`, beside nine numbers, `a.js`, `b.js` and `export.js` become `/users/{file}.js`, which counts as documented.
11. Twenty rarely called words in a folder become `{name}`, and static files count toward the twenty. Ten scripts, ten style sheets and `/s/admin` give the one row `21  /s/{name}`.
12. Words can pass for shapes. `a@2x.png`, `b@2x.png` and `c@2x.jpg` give `/img/{email}`, and `/api/i18n-l10n-a11y-report` alone gives `/api/{token}`.

**Memory:**

13. Depth has no limit, and a stranger chooses it. A 4 MB log of 1,000 misses, each 2,000 segments deep, takes 577 MB.

## 2027-01-06, a second review, of commit 5433535

The code hasn't changed since the review above, so its findings stand, and aren't repeated here.

### What I tried
All of it was on the built program.
- 2,000 random logs and routes files, comparing every template and its count with a separate model. They had all seven shapes, names, endings and static files, in numbers near each limit. All agreed. The model follows the program on what an extension is and on the bug above, and no value had two `@`s.
- Many stray words under many routes, 30,000 routes, and 200,000 different methods.
- Lines in the style of syslog, HAProxy, an AWS load balancer, Uvicorn, Flask, Docker and nginx's error log. Also a forged request in a user's name, and routes as they'd be pasted from YAML or a web page.
- 5,000 logs in one run, pipes and folders as arguments, a file name that isn't UTF-8, input that pauses for 75 s, and the line numbers of rejections around line 4,096.
- Closed input and output, a full disk, a missing `.foreign` folder, the program reached through a link, and a misleading `PYTHONPATH` and `PYTHONHOME`.

### Bugs
**1. A 1.6 MB log takes 5.4 GB of memory when the routes begin with a parameter.**

    seq -f 'GET /{account}/api/r%g/{id}' 1000 > routes
    { seq 60000; seq 20000 | tr 0-9 a-j; } | sed 's|.*|GET /&/api/r1/7|' > log
    tmp/main --routes routes log > report

- **Right answer:** the report, in about 60 MB. README.md says that memory grows with the number of different paths and their depth, and gives 630 MB for 1.4 million paths. These are 80,000, each four segments deep. The same log takes 55 MB with no routes, 60 MB with just the first route, and 55 MB with `/t` put before every route and request.
- **What it did:** it finished in 11 s, with a peak of 5,451 MB resident, which a small machine doesn't have.
- **Ordinary identifiers do it too.** With 400,000 accounts of eight random hex digits, in a log of 9 MB, it takes 235 MB with one of those routes, 1,458 MB with 300, and 4,108 MB with all 1,000.

**2. A small one: a handle such as `@ann@example.org` isn't taken for an e-mail address.**

    printf '%s\n' /@ann@example.org /@bob@example.org /@cy@example.org | tmp/main

- **Right answer:** `3  /{email}`, as without each first `@`. NOTES.md says that an e-mail address "has an `@` with something before it and a dot after it", and each of these has one. Mastodon's profile pages have such paths.
- **What it did:** a row for each. A thousand handles give a thousand rows.

### For the owner to decide
I saw each of these. They follow README.md or NOTES.md, or could fairly be wanted, but could hurt a user.

**A forgotten or unused route is hidden:**
1. A scanner's 404s under a documented parameter aren't misses, so they do change other rows. Under `GET /users/{id}`, `/users/export` is reported beside nine numbers. Add 404s for `/users/.env`, `/users/login` and `/users/wp-admin`, and "Undocumented routes" is `(none)`.
2. One route that begins with a parameter can hide every undocumented first word. With `/{lang}/docs`, a log of `/en/docs`, `/admin`, `/metrics` and `/debug/vars` lists `/{name}` and `/{name}/vars` as undocumented. With no routes, all the words are shown.
3. A word with three digits isn't stray. Under `/users/{id}`, `/users/export2019` and `/users/sha256` go unreported beside fifty numbers.
4. A routes file that begins with a comment, and whose lines end in CR alone, is read as having no routes, so none is listed as never called.

**A route that's in use is listed as never called:**

5. Pasted punctuation becomes part of a route, and isn't refused. OpenAPI's YAML keys `/users:` and `/users/{id}:` aren't called by `/users` and `/users/1`. The same goes for a trailing comma, no-break space or zero-width space.

**A failure goes unnoticed:**

6. HAProxy and AWS load balancers write the status before the request. Their lines are accepted with no status and no warning, so a scanner's 404s look like routes.
7. A line of nginx's error log that has `request: "GET /pay HTTP/1.1"` as its first quoted field is a request that didn't fail. So given with the access log's 502, as by `*.log`, it counts twice, and `/pay` isn't listed as having only failed. A last line that's cut short in its status has that second effect too.

**Too many rows, or the wrong ones:**

8. An extension is a letter and up to four more letters or digits, which the tests say but no page does. `/maps/1.geojson` to `/maps/10.geojson` get ten rows, where `.json` gives one, and `/maps/100.geojson` to `/maps/109.geojson` share `/maps/{id}` with the bare numbers. `.7z` isn't kept either.
9. The 2 in `.woff2` counts toward a code's three digits. `roboto-v30-latin-regular.woff2` and two like it give `{code}`, though the same names with `.woff` give `{file}.woff`.
10. Stray words in the first segment have no limit. The 400,000 hex accounts of bug 1 put 14,442 rows under "Undocumented routes", though every request fits a route.
