# Notes

## Open questions
- **Do methods matter?** SPEC.md speaks only of addresses, so they're ignored. A documented `DELETE /users/{id}` counts as called if someone sent `GET /users/7`.
- **Does a request that the server refused count?** It does, since status codes aren't read. So a scanner's 404s are listed as undocumented, unless they're filtered out of the log first.
- **Where is a documented word fixed?** Only at its own place in its route. `/users/me` protects the `me` in `/users/me/settings`, and `/api/2/status` doesn't protect the `2` in `/orders/2`.
- **Is `/users/` the same route as `/users`?** Servers differ, so paths are compared exactly. A trailing slash, a doubled slash, `.`, `..` and letter case all count.

## Rules that must always hold
1. No request is lost or counted twice: the template counts plus the rejected lines add up to the number of requests.
2. An encoded slash never splits a segment, either when an address is read or when a template is printed.
3. A word that's fixed in a documented route is never absorbed into a neighboring identifier.
4. A request is only counted under a template that it fits.
5. I'm never told that nobody called a route when somebody did.
6. A request that fits no documented route always shows up among the undocumented routes.
