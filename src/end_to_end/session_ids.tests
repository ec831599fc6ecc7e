// Session ids, which are ignored in a log and refused in a route.
import server/scenarios { CommandResult }
import ../main { outcome, report }

test "a session id is ignored in any segment, unless its marker is encoded" with scenarios {
  routes = "GET /\nGET /cart\nGET /orders/\{id}/items\nGET /health\n"
  id = "1A530637289A03B07199A44E8D531427"
  log = """
    GET /cart;jsessionid={id}
    GET /cart;JSESSIONID=AB12.node1;v=1?x=1
    GET /;jsessionid={id}
    GET /orders/7;jsessionid={id}/items
    GET /secret;jsessionid={id}%2Fx
    GET /a;v=1;jsessionid={id}
    GET /health%3Bjsessionid=AB
    GET /health;jsessionid=%zz

    """
  expect report(log, routes) == """
    Requests: 8 (7 in templates, 1 rejected)

    Route templates
      2  /cart
      1  /
      1  /a;v=1
      1  /health;jsessionid=AB
      1  /orders/\{number}/items
      1  /secret

    Undocumented routes
      1  /a;v=1
      1  /health;jsessionid=AB
      1  /secret

    Documented routes that nobody called
      GET /health

    Rejected lines
      1  broken percent escape, first at -:8

    """
}

test "a route with a session id gives no report" with scenarios {
  problem = ";jsessionid= is ignored in logs, so leave it out, or write a literal ; as %3B"
  expect outcome("GET /cart\n", routes: "GET /cart;jsessionid=AB\n")
    == CommandResult { exit_code: 2, stderr: "endpoints: routes.txt: line 1: {problem}\n" }
}
