// Runs the built server for a script, and connects to it. A script runs in an empty folder, with
// the program's path in PROGRAM and a free port in PORT.
import exec
import net
import settings
import ./client { Client }

const staff_token: Literal = "0123456789abcdef0123456789abcdef"

pub unique type Server { port: net.Port, process: exec.Child }

// Starts the server, runs the script, and checks that the server then stops cleanly.
pub fn with_server<E>(script: fn(edit Server) fails E) {
  port = settings.port("PORT") else panic("PORT isn't set")
  var server = Server { port, process: start_process(port) }
  script(edit server)
  if exec.stop(server.process, :term, 20s) is not :exited(0) {
    panic("the server didn't stop cleanly")
  }
}

pub fn Server.crash_and_restart(edit self) {
  _ = exec.stop(@process, :kill, 10s)
  @process = start_process(@port)
}

// It has the memory that README.md advises.
fn start_process(port: net.Port) -> exec.Child {
  program = Env.get("PROGRAM") else panic("PROGRAM isn't set")
  command = exec.any_program(program, ["--listen", "127.0.0.1:{port}"])
  start = exec.Start {
    output: :pipe,
    error: :inherit,
    settings: [
      exec.EnvVar { name: "STAFF_TOKENS", value: "sam:{staff_token}" },
      exec.EnvVar { name: "STET_MEMORY", value: "1G" },
    ],
  }

  :started(process) = exec.start(command, start) else panic("the server didn't start")
  if Exec.stream(process, :output)?.next() is none { panic("the server didn't start") }
  process
}

// Opens a connection, without signing in.
pub fn Server.dial(self) -> Client { Client(@port) }

pub fn Server.connect_staff(self) -> Client { @connect("staff {staff_token}") }

pub fn Server.connect(self, sign_in: Str) -> Client {
  @connect_unless_busy(sign_in) else panic("{sign_in} gave err busy")
}

pub fn Server.connect_unless_busy(self, sign_in: Str) -> Client? {
  var client = @dial()
  client.say("{sign_in}\n")
  reply = client.line()
  if reply == "err busy" { return none }
  if reply != "ok" { panic("{sign_in} gave {reply}") }
  client
}
