// The routes for a font as a whole.
import json { Json }
import server/http { Created, Reply, Request, Response, SignedIn }
import server/private_rows { Private }
import server/verbs { Verbs }
import ./state { database, Font, FontName }

pub fn add_routes(edit router: http.Router<Text>) { router.write("POST /fonts", create) }

data NewFont is Json { name: FontName }
data FontResponse is Json { id: Text, name: Text }

fn create(caller: SignedIn<Text>, request: Request, new: NewFont) -> Response {
  database.write(request, caller, (state, tx) => {
    id = tx.new_id()
    state.fonts.insert(id, Private(id, Font { name: new.name }))
    Created(FontResponse { id, name: new.name }).respond()
  })
}
