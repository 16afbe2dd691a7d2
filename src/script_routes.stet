// The routes by which a developer submits scripts and follows them.
import error
import json { Json }
import server/http { Created, Reply, Request, Response, SignedIn }
import server/verbs { Verbs }
import ./access
import ./attempt { Signature }
import ./script { Invalid, Script, Statement }
import ./state { LeaseSeconds, Name, Submission, database, max_scripts }

pub fn add_routes(edit router: http.Router<Text>) {
  router.with(http.Options { max_body: 16 << 20, cpu: 2s }, group => {
    group.write("POST /scripts", submit)
  })
}

data NewScript is Json {
  name: Name = "",
  signature: Signature,
  lease_seconds: LeaseSeconds = 300,
  statements: List<Statement>,
}

data ScriptView is Json { id: Text, name: Text, signature: Text, submitted_size: Int }

fn view(id: Str, submission: Submission) -> ScriptView {
  ScriptView {
    id,
    name: submission.name,
    signature: submission.signature,
    submitted_size: submission.script.size(),
  }
}

fn submit(caller: SignedIn<Text>, request: Request, new: NewScript) -> Response {
  script = Script(new.statements) catch e { fail refusal(e) }
  submission = Submission {
    name: new.name,
    signature: new.signature,
    lease_seconds: new.lease_seconds,
    script: Frozen.of(script),
  }

  database.write(request, caller, (state, tx) => {
    id = tx.new_id()
    key = access.key_to_write(tx, id)
    if state.submissions.count_by(it => it.owner, key.owner) >= max_scripts {
      fail error.conflict("delete one of your scripts first", code: "too_many_scripts")
    }

    state.submissions.insert(key, submission)
    state.searches.insert(key, :confirming)
    Created(view(id, submission)).respond()
  })
}

fn refusal(invalid: Invalid) -> error.Error {
  match invalid {
    :empty => error.with_field(error.bad_request("can't be empty"), "statements")
    :too_many_statements =>
      error.with_field(error.bad_request("can have at most 20,000 items"), "statements")
    :too_many_needs =>
      error.with_field(error.bad_request("can have at most 200,000 needs in all"), "statements")
    :need_not_earlier(position) => error.with_field(
      error.bad_request("can only list earlier statements"),
      "statements[{position}].needs",
    )
  }
}
