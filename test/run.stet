// Runs the built server, for what a simulation can't show: real sockets and files. It starts in an
// empty folder, with the program's path in PROGRAM, a free port in PORT, and its address in URL.
import exec
import settings
import web

fn main() {
  url = settings.url("URL") else panic("URL isn't set")
  program = settings.program("PROGRAM") else panic("PROGRAM isn't set")
  options = exec.Start { output: :pipe, error: :inherit, overrides: exec.any_environment() }
  :started(server) = exec.start(program, options) else panic("the server didn't start")
  if Exec.stream(server, :output)?.next() is none { panic("the server didn't start") }
  _ = web.Client { site: web.site(url) }.get("/healthz")
  if exec.stop(server, :term, 10s) is not :exited(0) { panic("the server didn't stop cleanly") }
}
