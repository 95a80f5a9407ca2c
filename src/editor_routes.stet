// The routes by which advisers give editors their tokens, and take them back.
import codec
import error
import json { Json }
import server/auth
import server/http { Created, Reply, Request, Response }
import server/verbs { Verbs }
import ./access { Adviser }
import ./query { NoQuery }
import ./state { database, Editor, Name }

const max_editors = 1_000

pub fn add_routes(edit router: http.Router<Text>) {
  router.read("GET /editors", list)
  router.write("POST /editors", add)
  router.write("DELETE /editors/:id", remove)
}

data EditorView is Json { id: Text, name: Text }
data EditorList is Json { editors: List<EditorView> }

fn list(_: Adviser, request: Request) -> EditorList {
  database.read(request, state => EditorList {
    editors: state.editors.all().map(row => EditorView { id: row.key(), name: row.value().name }),
  })
}

data NewEditor is Json { name: Name }

// This reply is the only one that shows the token, since just its hash is saved.
fn add(adviser: Adviser, _: NoQuery, request: Request, new: NewEditor) -> Response {
  token = auth.new_token()
  database.write(request, adviser, (state, tx) => {
    access.check_adviser(tx)
    if state.editors.size() >= max_editors {
      fail error.conflict("There are too many editors.", code: "too_many_editors")
    }

    id = tx.new_id()
    state.editors.insert(id, Editor { name: new.name, token_hash: codec.hex(token.hash) })
    Created(EditorView { id, name: new.name }).respond().with_token("token", token)
  })
}

fn remove(adviser: Adviser, _: NoQuery, request: Request, id: Str) -> Response {
  database.write(request, adviser, (state, tx) => {
    access.check_adviser(tx)
    _ = error.found(state.editors.get(id))
    state.editors.remove(id)
    tx.log_after_commit("revoked editor {id}")
    http.empty(204)
  })
}
