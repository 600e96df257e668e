// Honors an idempotency key for a request that takes several changes. `database.write` does that
// only for a request that takes one.
import error
import json { Json }
import server/http { Request, Response }
import ./access { Engineer }
import ./state { database }

// Replies with what `work` returns, unless the request's key has been used. The key is saved last,
// so that a request that failed partway is carried out when it's sent again.
pub fn once_per_key<T: Json>(
  engineer: Engineer,
  request: Request,
  work: fn() -> T fails error.Error,
) -> Response {
  if reply_to_used_key(engineer, request) is some(reply) { return reply }
  done = work()
  database.write(request, engineer, (_, _) => http.json_of(200, done))
}

// No client sees this status. Any 4xx would do that the store doesn't give to a used key.
const key_is_unused: u16 = 412

// Only a write can tell whether a key is used, and the store allows a request a second write only
// if its first was rolled back and rejected. So this is such a write, which runs if the key is new.
fn reply_to_used_key(engineer: Engineer, request: Request) -> Response? {
  reply = database.write(request, engineer, (_, tx) => {
    tx.rollback()
    http.empty(key_is_unused)
  })

  if reply.status == key_is_unused { none } else { reply }
}
