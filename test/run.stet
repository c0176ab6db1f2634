// Starts the built server, opens a search over a real socket, and stops it.
import exec
import net
import settings

const search = `search {"channels":16,"top_mhz":1500,"bottom_mhz":1000,"delays":[10]}`

fn main() {
  program = Env.get("PROGRAM") else panic("PROGRAM isn't set")
  port = settings.port("PORT") else panic("PORT isn't set")
  command = exec.any_program(program, ["--listen", "127.0.0.1:{port}"])
  :started(server) = exec.start(command, exec.Start { output: :pipe, error: :inherit })
    else panic("the server didn't start")
  if Exec.stream(server, :output)?.next() is none { panic("the server didn't start") }

  client = net.connect("127.0.0.1", port)
  client.add("{search}\n".bytes)
  reply = (client.next() else []).utf8_lossy()
  if reply != "ready trials=2 stretch=1024\n" { panic("the search wasn't accepted") }
  if exec.stop(server, :term, 10s) is not :exited(0) { panic("the server didn't stop cleanly") }
}
