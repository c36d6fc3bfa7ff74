// What the scripts share: starting the built broker, and talking to it.
import exec
import io
import net
import runtime
import settings
import streams

pub fn sign_port() -> net.Port { settings.port("PORT") else panic("PORT isn't set") }

fn operator_port() -> net.Port { sign_port() + 1 }

// It loads city.roads, from the script's folder.
pub fn start_broker(options: [Text] = [], memory: Literal? = none) -> exec.Child {
  program = Env.get("PROGRAM") else panic("PROGRAM isn't set")
  var arguments: List<Text> = [
    "--network",
    "city.roads",
    "--signs",
    "127.0.0.1:{sign_port()}",
    "--operators",
    "127.0.0.1:{operator_port()}",
  ]
  arguments.extend(options)
  var variables: List<exec.EnvVar> = [
    exec.EnvVar { name: "OPERATOR_TOKENS", value: "ann:0123456789abcdef" },
  ]
  if memory is some(limit) {
    variables.push(exec.EnvVar { name: "STET_MEMORY", value: "{limit}" })
  }

  :started(broker) = exec.start(exec.any_program(program, arguments), exec.Start {
    output: :pipe,
    error: :inherit,
    settings: variables,
  }) else panic("the broker didn't start")

  // It prints a line for each of its ports.
  output = Exec.stream(broker, :output) else panic("the broker has no output")
  var lines = streams.LineReader.new(1_024)
  for _ in 0..2 {
    if not output.next_line(edit lines) { panic("the broker didn't listen") }
  }

  broker
}

// It also removes what the broker saved.
pub fn stop(running: exec.Child) {
  if exec.stop(running, :term, 10s) is not :exited(0) { panic("the broker didn't stop cleanly") }
  io.remove_tree("data")
}

// The broker needs that many for 9,025 signs.
pub fn is_skipped_for_few_files() -> Bool {
  if runtime.read(:handles) is not some(0..13_000) { return false }
  skip_file = settings.path("SKIP_FILE") else panic("this needs 13,000 open files")
  io.save(skip_file, "this needs 13,000 open files")
  true
}

pub type Client { socket: net.Conn, lines: streams.LineReader }

pub fn Client.connect(port: net.Port) -> Client {
  Client { socket: net.connect("127.0.0.1", port), lines: streams.LineReader.new(1_024) }
}

pub fn Client.new(port: net.Port, first_line: Str, answer: Str) -> Client {
  var client = Client.connect(port)
  client.ask(first_line, answer)
  client
}

pub fn sign_in() -> Client { Client(operator_port(), "AUTH 0123456789abcdef", "OK") }

pub fn Client.say(self, request: Str) { @socket.add("{request}\n".bytes) }

pub fn Client.next_line(edit self) -> Text {
  if not @socket.next_line(edit @lines) { panic("the broker closed a connection") }
  @lines.line().utf8_lossy()
}

pub fn Client.hear(edit self, expected: Str) {
  line = @next_line()
  if line == expected { return }
  Console.print("expected `{expected}`, but got `{line}`")
  panic("the broker sent the wrong line")
}

pub fn Client.ask(edit self, request: Str, answer: Str) {
  @say(request)
  @hear(answer)
}
