// What the broker does when memory is short. The scripts in test/ fill real memory.
import runtime
import server/scenarios { checkpoint, write_bytes }
import /src/main { with_broker }
import ./helpers/clients { operate, receive, subscribe }

with scenarios

// This shortage is past the store's own limit, which the broker never reaches by itself. So the
// store would refuse a DIVERT that names an exit, and test/memory.sh covers that one.
test "when memory is short, a new sign is refused, and a connected one still hears each change" {
  with_broker(() => {
    expect operate("PUBLISH crash ramp 100 50 Crash") == "OK\n"
    expect subscribe("ramp 0") == "OK 1\nWARN crash 100 50 - - Crash\n"
    runtime.simulate_memory_shortage(true)

    since = checkpoint()
    reply = write_bytes("late", "SIGN ramp 1\n", 1s)
    expect reply.bytes() == "ERR full\n" and reply.is_closed()
    expect since.was_logged("can't take more signs: memory is nearly full")
    expect operate("PUBLISH fog ramp 9 0 Fog") == "ERR down\n"

    for (request, heard) in [
      ("QUEUE crash 0", "WARN crash 100 0 - - Crash\n"),
      ("DIVERT crash -", ""),
      ("RANGE crash 0 -", "DROP crash\n"),
      ("CLEAR crash", "CLEAR crash\n"),
    ] {
      expect operate(request) == "OK\n" and receive("ramp 0") == heard
    }

    runtime.simulate_memory_shortage(false)
    expect subscribe("ramp 1") == "OK 0\n"
  })
}

// These callers are refused before they say anything. A SIGN that was left unread would reset the
// connection, which may lose the reply.
test "the log reports only the first refused sign, until another has got in" {
  with_broker(() => {
    for round in 0..2 {
      since = checkpoint()
      runtime.simulate_memory_shortage(true)
      for i in 0..3 { expect receive("late {round} {i}") == "ERR full\n" }

      expect since.log_lines().count(line => line.contains("can't take more signs")) == 1

      runtime.simulate_memory_shortage(false)
      expect subscribe("ramp {round}") == "OK 0\n"
    }
  })
}
