# Notes

## Open questions
None.

## Rules that must always hold
1. No request is lost or counted twice: each is counted exactly once among "Route templates", the misses and the rejected lines, whether or not its file is joined with others.
2. An encoded slash never splits a segment, either when an address is read or when a template is printed.
3. A word that's fixed in a documented route is never absorbed into a neighboring identifier.
4. A request is only counted under a template that it fits. So it's only counted under `{file}` with the ending that it really has.
5. I'm never told that nobody called a route when an accepted request did, whatever its method, or when most of a log was rejected.
6. Every accepted request that fits no documented route shows up under "Undocumented routes" or "Undocumented methods", or among the misses.
7. Adding misses to a log never changes a row of "Route templates" or of either undocumented list, apart from the padding of its count.
8. I'm never told that a route or a row only failed when one of its requests didn't.
9. Adding `;jsessionid=` and letters or digits to the end of a logged path's segment never changes the report.
10. Requests answered with 404, 405 or 410 never make a name of a word that's stray among the other requests at its place.
11. Memory doesn't grow with the number of routes times the number of paths.

## Other rules
- A quoted request's status is the first word after its closing quote, if that's three digits from 100 to 599. Any other request has no status, and isn't rejected for that.
- A request failed if its status is 400 or more. One with no status didn't fail.
- An accepted request is a miss if its status is 404, 405 or 410, and it fits no documented route, by method and path. Without `--routes`, none fits one. Each request is judged alone, so a path may have both misses and other requests.
- Misses have no say in which of the other requests' segments are identifiers. They get templates of their own, by the same rules and routes, as if the logs held nothing else.
- The list of misses goes by method and template, comes last, and is left out when it's empty. Misses count as "in templates" in the first line, and as accepted when deciding whether most of a log was rejected.
- An undocumented row whose requests all failed ends with their different statuses, lowest first, after any warning about an odd value. Misses aren't among its requests. "Route templates" and the misses get no such notes.
- "Documented routes that only failed" has each route that was called, but only by requests that failed, with their number and statuses. A request that calls two routes counts for both. The list follows the never-called one, in the routes file's order, and is left out when it's empty or that one is unknown.
- Paths are compared exactly. A trailing slash, a doubled slash, `.`, `..` and letter case all count.
- A path's depth has no limit, though each segment of a new path can cost 250 bytes.
- A documented word is fixed only at its own place in its route. `/users/me` protects the `me` in `/users/me/settings`, and `/api/2/status` doesn't protect the `2` in `/orders/2`.
- An address is rejected unless it begins with `/`, or is an `http` or `https` URL with a host. So are `OPTIONS *`, a `CONNECT`, and an address with a space or a control character.
- A `%` in the path without two hex digits after it rejects the line, even in a session id. One in the query doesn't.
- A segment is decoded once, needn't be UTF-8, and is printed percent-encoded. A word that begins with a colon has its colons encoded too. `+` isn't a space.
- A line's request is the quoted field after its first `] `, or else its first quoted field. So in a format that has no time in brackets, a later field in brackets can mislead it.
- In a quoted request, the server's `\"`, `\\`, `\xHH`, `\b`, `\t`, `\n`, `\v` and `\r` are undone. An escaped space or control character is part of the address, which is then rejected.
- An empty segment is never an identifier, and never fits a parameter.
- Digits alone are a number, however many. An e-mail address has any `@` with something before it and a dot after it, and no static file's ending. So `@ann@example.org` is one, `logo@2x.png` isn't, and `ann@example.org.png` is one with an extension. A hash is 16 or more hex digits. A token is 16 or more bytes that switch between letters and digits at least five times. A code is anything else with three or more digits.
- Twenty or more plain words are names if their average number of requests is no more than the number of words. A word with a tenth of their requests stays a word, and shaped values beside names are identifiers too.
- Plain words in the first segment are names only under a documented parameter, so that a forgotten `/admin` doesn't vanish among a scanner's guesses.
- Documented words don't count toward the variety at their place.
- Under a documented parameter, plain words are stray if there are at least three shaped values for each. A stray word is listed as undocumented with a warning, unless it's joined into a `{file}`, and still counts as calling the route. Past the first segment, twenty or more stray words are judged as any other plain words are, and may be names.
- Under a documented parameter, a plain word isn't a name if, without that place's 404, 405 and 410 requests, it would still be there and not be a name. The other values are judged from all of the place's requests, that word's included. A place's requests include those whose paths go on past it.
- A file's extension is kept after a value that has a shape. Such a value stands beside the plain words at its place, whatever extension it or they have, so it counts toward making them stray. The three shaped values that are identifiers on their own must share an extension.
- Values with a documented ending, as in `{id}.json`, are judged apart from the others at their place. One that has several goes with the longest.
- A static file is a template's last segment that's still a word once the other identifiers are found, and that, once decoded, has something before `.css`, `.js`, `.map`, `.png`, `.jpg`, `.jpeg`, `.gif`, `.svg`, `.ico`, `.webp`, `.woff`, `.woff2` or `.ttf`, in lower case.
- Three or more templates that differ only in static files with the same ending are joined into one, such as `/static/{file}.js`. That holds in the first segment too, however often the files are called, and whatever their methods. The misses' files are joined among themselves.
- A file isn't joined, and doesn't count toward the three, if that would absorb a documented word, or part of a documented ending such as that of `{id}.min.js`.
- An identifier is labeled with the shape of the values that are left under it, with `id` if they have several, or with `name` if any is a plain word. Joined files are labeled `file`.
- A route is its method, if it has one, and its path, and is printed so. The same path with two methods is two routes.
- In the routes file, `ANY` and `ALL` mean no method, so `ANY /a`, `ALL /a` and `/a` are one route, printed `/a`. In a log they're ordinary methods.
- A request fits a route when its path fits, and the route has no method or the request's method. A `HEAD` request also fits a `GET` route, but not the other way round.
- A request calls each route that it fits, unless it also fits one with a narrower path. Methods don't make a route narrower.
- An address alone could have had any method. It calls every route that it would call with some method.
- A request whose path fits some route, but whose method fits none of those routes, is counted under "Undocumented methods", by method and template. An address alone never is. The list is left out when it's empty.
- "Route templates" and "Undocumented routes" go by paths alone, and a documented word is fixed whatever its route's method.
- A routes file may begin with a byte order mark, or with two.
- A route with a wildcard, a query, `;jsessionid=` in any letter case, `<name>`, a pattern or a parameter in the middle of a segment is refused, and there's no report.
- A route's segment is a pattern if it has any of `\ [ ] ^ |`, has `(.`, `.:` or `.+`, begins with `(`, or ends with `(`, `$` or `...`. So is `:name+`. Other punctuation belongs to the word, as in `/Products(1)`, `/$metadata` and `/users/$id`.
- A colon and a name in the middle of a segment are a parameter if they follow punctuation, as in `/@:user`, or if the file has a `:name` parameter anywhere. Otherwise they belong to the word, as in `/jobs/all:cancel` and `/v:version`. `%3A` always does, and so does the colon in `{id}:cancel`.
- Templates, undocumented methods and misses are listed busiest first, and then by their text. Routes that nobody called are in their file's order.
- The never-called list is unknown after a log that was mostly rejected, even if it would have been empty. Exactly half isn't enough, nor is a log with no requests, and the rest of the report and the exit code don't change.
- Rejected lines are counted by reason, with the place of the first.
