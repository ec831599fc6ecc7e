# Notes

## Open questions
None.

## Rules that must always hold
1. No request is lost or counted twice: each is counted exactly once among "Route templates", the misses and the rejected lines, whether or not its file is joined with others.
2. An encoded slash never splits a segment, either when an address is read or when a template is printed.
3. A word that's fixed in a documented route is never absorbed into a neighboring identifier.
4. A request is only counted under a template that it fits. So it's only counted under `{file}` with the ending that it really has.
5. I'm never told that nobody called a route when an accepted request did, whatever its method, or when most of a log was rejected.
6. Every accepted request that fits no documented route shows up under "Undocumented routes" or "Undocumented methods", or among the misses.
7. Adding misses to a log never changes a row of "Route templates" or of either undocumented list, apart from the padding of its count.
8. I'm never told that a route or a row only failed when one of its requests didn't.
9. Adding `;jsessionid=` and letters or digits to the end of a logged path's segment never changes the report.
10. Requests answered with 404, 405 or 410 never make a name of a word that's stray among the other requests at its place.
11. Memory doesn't grow with the number of routes times the number of paths.

## Other rules
These are the ones that neither SPEC.md nor README.md gives.

### Logs
- A line's request is the quoted field after its first `] `, or else its first quoted field. So in a format that has no time in brackets, a later field in brackets can mislead it.
- A status is three digits from 100 to 599. A request with anything else in its place has no status, and isn't rejected for that.
- In a quoted request, the server's `\"`, `\\`, `\xHH`, `\b`, `\t`, `\n`, `\v` and `\r` are undone.
- An address is rejected unless it begins with `/`, or is an `http` or `https` URL with a host, so `OPTIONS *` and a `CONNECT` are. So is one with a space or a control character, even if the server escaped it.
- A `%` in the path without two hex digits after it rejects the line, even in a session id. One in the query doesn't.
- A segment is decoded once, needn't be UTF-8, and is printed percent-encoded. A word that begins with a colon has its colons encoded too. `+` isn't a space.

### Routes
- A routes file may begin with a byte order mark, or with two.
- The same path with two methods is two routes. `ANY /a`, `ALL /a` and `/a` are one, printed `/a`, though in a log `ANY` and `ALL` are ordinary methods.
- A route with `<name>`, or with a parameter in the middle of a segment, is refused. A colon and a name there are a parameter if they follow punctuation, as in `/@:user`, or if the file has a `:name` parameter anywhere. Otherwise they belong to the word, as in `/jobs/all:cancel` and `/v:version`. `%3A` always does, and so does the colon in `{id}:cancel`.
- A route's segment is a pattern if it has any of `\ [ ] ^ |`, has `(.`, `.:` or `.+`, begins with `(`, or ends with `(`, `$` or `...`. So is `:name+`. Other punctuation belongs to the word, as in `/Products(1)`, `/$metadata` and `/users/$id`.

### Identifiers
- Digits alone are a number, however many. A hash is 16 or more hex digits. A token is 16 or more bytes that switch between letters and digits at least five times. A code is anything else with three or more digits. `@ann@example.org` is an e-mail address, `logo@2x.png` isn't, and `ann@example.org.png` is one with an extension.
- An extension is kept only after a value that has a shape. Values with a documented ending, as in `{id}.json`, are judged apart from the others at their place, and one that has several goes with the longest.
- An empty segment is never an identifier. A documented word is fixed whatever its route's method, and doesn't count toward the variety at its place.
- Twenty or more plain words are names if their average number of requests is no more than the number of words, but a word with a tenth of their requests stays a word. That holds for stray words too. It doesn't hold in the first segment, so that a forgotten `/admin` doesn't vanish among a scanner's guesses.
- Under a documented parameter, a plain word isn't a name if, without that place's 404, 405 and 410 requests, it would still be there and not be a name. The other values are judged from all of the place's requests, that word's included. A place's requests include those whose paths go on past it.
- An identifier is labeled with the shape of the values that are left under it, with `id` if they have several, or with `name` if any is a plain word.
- A static file is known by its decoded name, which needs something before its ending. Files are joined in the first segment too, however often they're called, and whatever their methods. A stray word that's joined gets no warning.
- A file isn't joined, and doesn't count toward the three, if that would absorb part of a documented ending such as that of `{id}.min.js`.

### The report
- Each request is judged alone, so a path may have both misses and other requests. Misses get their templates by the same rules and routes as the others.
- An address alone is never under "Undocumented methods".
- Templates, undocumented methods and misses are listed busiest first, and then by their text. Both lists of documented routes are in their file's order, and a request that calls two routes counts for both.
- The undocumented methods, the routes that only failed, the rejected lines and the misses are left out when there are none.
- A row's failing statuses are listed once each, lowest first, after any warning. The rows of "Route templates" and of the misses never have them.
- Misses count as accepted in deciding whether most of a log was rejected. The never-called list is then unknown even if it would have been empty, and the exit code is still 0.
