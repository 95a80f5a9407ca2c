// The routes for the roster.
import json { Json }
import server/http { Created, Reply, Request, Response }
import server/verbs { Verbs }
import ./access { Adviser }
import ./state { database, Name, Student }
import ./students

pub fn add_routes(edit router: http.Router<Text>) { router.write("POST /students", add) }

data StudentView is Json { id: Text, name: Text }
data Details is Json { name: Name }

fn add(adviser: Adviser, request: Request, details: Details) -> Response {
  database.write(request, adviser, (state, tx) => {
    id = students.add(edit state, edit tx, Student { name: details.name })
    Created(StudentView { id, name: details.name }).respond()
  })
}
