// The routes for classes.
import codec
import json { Json }
import server/http { Created, Reply, Request, Response, SignedIn }
import server/private_rows { Private }
import server/verbs { Verbs }
import ./state { database, Class, ClassName }

pub fn add_routes(edit router: http.Router<Text>) { router.write("POST /classes", create) }

data NewClass is Json { name: ClassName }
data ClassResponse is Json { id: Text, name: Text, code: Text }

// It has 64 random bits, so guesses need no rate limit.
fn new_code() -> Text { codec.hex(Random.bytes(8)) }

fn create(caller: SignedIn<Text>, request: Request, new: NewClass) -> Response {
  database.write(request, caller, (state, tx) => {
    (id, code) = (tx.new_id(), new_code())
    state.classes.insert(id, Private(tx.user_id, Class { name: new.name, code }))
    tx.mark_response_secret()
    Created(ClassResponse { id, name: new.name, code }).respond()
  })
}
