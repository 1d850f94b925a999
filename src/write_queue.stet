// A write holds one of the database's connections while it waits for its turn (turns.stet). So
// only some may wait there, and the rest wait here, which leaves connections for everyone else.
import error
import server/http
import server/slots
import ./access { Bearer }

// Writes may have half, and the library keeps two for statements outside a transaction. Most reads
// are transactions, as is the ending of a token, so with fewer than this they could be left none.
pub const least_connections = 5

// `most_at_once` writes may have a connection, and `max_body` is the largest that any route takes.
//
// The queue is for the bank's turn, and a write that doesn't take that turn would be held up here
// for nothing. But the queue comes before a route's caller is let in, and the library doesn't say
// which caller that will be. So the modules that have such writes list their `unqueued_paths`.
pub data WriteQueue { most_at_once: Int, max_body: Size, unqueued_paths: List<Text> }

pub WriteQueue is http.Order<Bearer> {
  fn answer(
    self,
    edit arrived: http.Arrived<Bearer>,
    steps: http.OrderSteps<Bearer>,
  ) -> http.Response {
    arrived.require_path()
    route = arrived.require_route()
    if not route.writes or @unqueued_paths.has(arrived.pattern(route)) {
      return arrived.run(steps, route)
    }

    // These come first, so that neither a stranger nor a slow upload takes anyone's place.
    arrived.require_caller()
    arrived.read_body(steps, @max_body)
    slots.run_when_free("writes", () => @most_at_once, forever, () => arrived.run(steps, route))
      else fail error.unavailable("a write ran out of time in the queue")
  }
}
