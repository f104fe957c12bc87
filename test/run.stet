// Runs the built server, for what a simulation can't show: real sockets and files. It starts in an
// empty folder, with the program's path in PROGRAM, a free port in PORT, and its address in URL.
import exec
import json { Json }
import settings
import web

data Session is Json { token: Text }
data Entered is Json { id: Text }
data Board is Json { stuck: List<Entered> }

const contract = `{"address":"1 Ash St","vendor":"Vera","buyer":"Bill","price":800000,"deposit":80000,"contract_date":"2027-02-27","deposit_due":"2027-02-27","settlement_date":"2027-04-10","late_interest_percent":10}`

// Starts the server, and waits until it says that it's ready.
fn start() -> exec.Child {
  program = settings.program("PROGRAM") else panic("PROGRAM isn't set")
  options = exec.Start {
    output: :pipe,
    error: :inherit,
    overrides: exec.any_environment(),
    settings: [
      exec.EnvVar { name: "PRINCIPAL_NAME", value: "pat" },
      exec.EnvVar { name: "PRINCIPAL_PASSWORD", value: "a long password" },
    ],
  }

  :started(server) = exec.start(program, options) else panic("the server didn't start")
  if Exec.stream(server, :output)?.next() is none { panic("the server didn't start") }
  server
}

fn main() {
  url = settings.url("URL") else panic("URL isn't set")
  var api = web.Client { site: web.site(url) }, server = start()
  token = api.post_json<Session>("/login", `{"name":"pat","password":"a long password"}`).token
  api.auth = web.bearer_from_secret(copy token, url)
  sale = api.post_json<Entered>("/sales", contract)

  // The sale is really on the disk.
  _ = exec.stop(server, :kill, 0s)
  server = start()
  if api.get_json<Board>("/board").stuck != [sale] { panic("the sale is lost") }
  if exec.stop(server, :term, 10s) is not :exited(0) { panic("the server didn't stop cleanly") }
}
