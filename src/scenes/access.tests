// Who gets an operator's connection, and that tokens stay secret.
import tasks
import server/scenarios { checkpoint, send_sigterm, start, wait, write_bytes }
import /src/main { token, with_broker, with_broker_on_the_internet }
import ./helpers/clients { operate, receive, send, sign_in, subscribe }

with scenarios

test "nobody without a token can change or list anything" {
  opening = each("", "AUTH\n", "AUTH wrong\n", "AUTH ann\n", "AUTH {token}0\n")
  request = each(
    "CLEAR crash",
    "QUEUE crash 5",
    "RANGE crash 0 0",
    "DIVERT crash Market",
    "PUBLISH fog ramp 0 0 Fog",
    "OPEN fog ramp 0 0 - - Fog",
    "LIST",
    "RANGES",
    "DIVERSIONS",
  )
  with_broker(() => {
    expect operate("PUBLISH crash ramp 100 0 Crash") == "OK\n"
    scenarios.connect_to("stranger", 9000)
    reply = write_bytes("stranger", "{opening}{request}\n", 1s)
    expect reply.bytes() == "ERR denied\n" and reply.is_closed()
    expect operate("LIST") == "OK 1\nINCIDENT crash ramp 100 0 Crash\n"
  })
}

test "an operator can sign in with any token that the broker starts with" {
  // The longest is 16,384 bytes.
  middle = each<Text>("", " ", "  ", ":", "/+=", " AUTH ", "合言葉", "x".repeat(16_352))
  given = "{token[..16]}{middle}{token[16..]}"
  with_broker(() => {
    start(["OPERATOR_TOKENS=ann:{given}"])
    expect sign_in("operator", given) == "OK\n"
    expect sign_in("untidy", " {given} \r") == "OK\n"
    for wrong in ["{token[..16]}", "{given} x", "{token[..16]} {middle}{token[16..]}"] {
      expect sign_in("stranger", wrong) == "ERR denied\n"
      scenarios.close("stranger")
    }
  })
}

test "a stranger who keeps guessing is told to try later, and doesn't lock an operator out" {
  with_broker_on_the_internet(() => {
    guesses = tasks.map_index(30, i => sign_in("guess-{i}", "wrong-{i}"))
    expect guesses.all(reply => reply == "ERR denied\n")

    scenarios.connect_to("stranger", 9000)
    reply = write_bytes("stranger", "AUTH wrong\nPUBLISH fog ramp 0 0 Fog\n", 1s)
    expect reply.bytes() == "ERR try_later\n" and reply.is_closed()
    expect operate("LIST") == "OK 0\n"

    wait(5s)
    expect sign_in("patient", "wrong") == "ERR denied\n"
  })
}

test "a token is never logged, saved or sent back, even if it's mistyped or sent to the wrong port" {
  with_broker(() => {
    since = checkpoint()
    start([])
    expect operate("PUBLISH crash ramp 100 0 Crash\nCLEAR crash\nAUTH {token}")
      == "OK\nOK\nERR bad_request\n"
    expect sign_in("typo", "{token}x") == "ERR denied\n"
    expect send("wrong port", "AUTH {token}\n") == "ERR bad_request\n"
    send_sigterm()

    expect since.places_reached(token) == [] and not since.output().contains(token)
    expect scenarios.count_writes_containing(token) == 0

    // The same searches do find what should be there.
    expect since.places_reached("ann") == [:log] and scenarios.count_writes_containing("Crash") > 0
  })
}

test "an operator is dropped after ten silent minutes, counted from the last request" {
  with_broker(() => {
    expect sign_in("operator") == "OK\n"
    for _ in 0..2 {
      wait(9m + 55s)
      expect send("operator", "LIST\n") == "OK 0\n"
    }

    wait(10m + 5s)
    reply = write_bytes("operator", "", 1s)
    expect reply.bytes() == "" and reply.is_closed()
  })
}

test "the 257th operator is told that the port is full, and signs are still served" {
  with_broker(() => {
    expect tasks.map_index(256, i => sign_in("operator-{i}")) == List.filled(256, Text("OK\n"))
    scenarios.connect_to("late", 9000)
    reply = write_bytes("late", "AUTH {token}\nPUBLISH late ramp 0 0 Late\n", 10s)
    expect reply.bytes() == "ERR full\n" and reply.is_closed()

    expect subscribe("ramp 0") == "OK 0\n"
    expect send("operator-0", "PUBLISH crash ramp 100 0 Crash\n") == "OK\n"
    expect receive("ramp 0") == "WARN crash 100 0 - - Crash\n"

    scenarios.close("operator-0")
    wait(1s)
    expect operate("LIST") == "OK 1\nINCIDENT crash ramp 100 0 Crash\n"
  })
}
