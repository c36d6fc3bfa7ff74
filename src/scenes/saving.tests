// A confirmed change outlasts any failure, and signs only hear of what's saved.
import server/scenarios {
  checkpoint, power_loss, send_sigterm, set_disk_fault, start, wait, write_bytes,
}
import /src/main { with_broker }
import ./helpers/clients { face_after, operate, receive, send, subscribe }
import ./helpers/one_road {
  expect_news, far_at_first, far_to_b, start_on_one_road, twelve_km, with_crash, with_three_signs,
}

with scenarios

// A broker from before incidents had settings wrote this, for `PUBLISH a m 19000 4000 Crash`.
const old_data: [u8] = embed "../../test/data/before-ranges.state"

// A broker from before diversions wrote this, for `OPEN a m 19000 1000 8000 500 Crash`.
const undiverted_data: [u8] = embed "../../test/data/before-diversions.state"

// Saves two incidents, stops the broker, and cuts its data file within the second one's line.
fn lose_the_last_change(stop: fn()) {
  expect operate("PUBLISH kept ramp 5 0 Kept\nPUBLISH lost ramp 9 0 Lost") == "OK\nOK\n"
  stop()
  saved = scenarios.read_file_bytes("data/state.1") else panic("there's no data file")
  cut = saved.find_bytes("Lost") else panic("the change isn't in that file")
  scenarios.write_file("data/state.1", saved[..cut])
}

test "a published incident outlasts a power failure" {
  with_broker(() => {
    expect operate("PUBLISH crash upper-2 1500 0 Two lanes closed") == "OK\n"
    power_loss()
    start([])
    expect operate("PUBLISH crash upper-1 100 0 Debris") == "ERR exists\n"
    expect subscribe("upper-2 500") == "OK 1\nWARN crash 1000 0 Stadium 300 Two lanes closed\n"
  })
}

test "after a restart, signs are warned of each saved incident" {
  with_broker(() => {
    for i in 1..=3 { expect operate("PUBLISH n{i} ramp {i} 0 Crash") == "OK\n" }
    start([])
    expect subscribe("ramp 0")
      == "OK 3\nWARN n1 1 0 - - Crash\nWARN n2 2 0 - - Crash\nWARN n3 3 0 - - Crash\n"
  })
}

test "a broker that restarts with a full disk still warns signs" {
  with_broker(() => {
    expect operate("PUBLISH crash ramp 100 0 Crash") == "OK\n"
    set_disk_fault(:full)
    scenarios.kill()
    start([])
    expect subscribe("ramp 0") == "OK 1\nWARN crash 100 0 - - Crash\n"
  })
}

test "signs never hear of a change that couldn't be saved" {
  with_broker(() => {
    expect subscribe("ramp 0") == "OK 0\n"
    set_disk_fault(:full)
    expect operate("PUBLISH crash ramp 100 0 Crash") == "ERR down\n"
    expect receive("ramp 0") == ""

    set_disk_fault(:ok)
    expect operate("PUBLISH crash ramp 200 0 Crash") == "OK\n"
    expect receive("ramp 0") == "WARN crash 200 0 - - Crash\n"
  })
}

test "signs never hear of a RANGE that couldn't be saved" {
  with_three_signs([], () => {
    expect_news("PUBLISH c m 19000 0 Crash", near: "WARN c 4000 0 C 1000 Crash")
    set_disk_fault(:full)
    expect operate("RANGE c 8000 -") == "ERR down\n" and operate("RANGE c 0 -") == "ERR down\n"
    expect receive("near") == "" and receive("mid") == ""

    set_disk_fault(:ok)
    expect_news("RANGE c 3999 3999", near: "DROP c")
  })
}

// This runs many times, with a crash, a power loss, a full disk or a failed sync at each step.
test "whatever fails, a confirmed change is kept, and signs show what's saved" {
  with_broker(() => {
    expect operate("PUBLISH old ramp 100 0 Old\nPUBLISH jam upper-2 1500 0 Jam") == "OK\nOK\n"
    at_first = send("early", "SIGN ramp 0\n")
    (published, queued, cleared) = simulate(() => {
      (operate("PUBLISH new ramp 200 0 New"), operate("QUEUE jam 700"), operate("CLEAR old"))
    })

    // A change that wasn't confirmed may have been saved or not, or may still be on a slow disk.
    wait(10s)
    listed = operate("LIST")
    has_new = listed.contains("INCIDENT new ramp 200 0 New\n")
    has_queue = listed.contains("INCIDENT jam upper-2 1500 700 Jam\n")
    has_old = listed.contains("INCIDENT old ramp 100 0 Old\n")
    if published == "OK\n" { expect has_new }
    if queued == "OK\n" { expect has_queue }
    if cleared == "OK\n" { expect not has_old }

    var wanted: List<Text> = [
      if has_queue { "WARN jam 1900 700 - - Jam" } else { "WARN jam 1900 0 Stadium 1200 Jam" },
    ]
    if has_new { wanted.push("WARN new 200 0 - - New") }
    if has_old { wanted.push("WARN old 100 0 - - Old") }
    expect subscribe("ramp 0") == "OK {wanted.size}\n{wanted.join("\n")}\n"

    // A sign that has stayed connected through it all shows the same.
    since_then = write_bytes("early", "", 1s)
    if not since_then.is_closed() {
      expect face_after(at_first + since_then.bytes().utf8_lossy()) == wanted
    }

    // After a failed sync, a later change mustn't build on bytes that never reached the disk.
    expect operate("PUBLISH fog lower-2 9 0 Fog") == "OK\n"
    before_outage = operate("LIST")
    power_loss()
    start([])
    expect operate("LIST") == before_outage
  })
}

// This runs many times, with a crash, a power loss, a full disk or a failed sync at each step.
test "whatever fails, confirmed settings are kept, and no sign hears of more than they allow" {
  with_broker(() => {
    expect operate("PUBLISH jam ramp 100 0 Jam") == "OK\n"
    expect subscribe("ramp 0") == "OK 1\nWARN jam 100 0 - - Jam\n"
    (opened, ranged) = simulate(() => {
      (operate("OPEN new ramp 200 0 199 7 New"), operate("RANGE jam 0 99"))
    })

    wait(10s)
    heard = write_bytes("ramp 0", "", 1s)
    listed = operate("RANGES")
    has_new = listed.contains("RANGE new 199 7 199\n")
    has_range = listed.contains("RANGE jam 0 99 99\n")
    expect has_new == listed.contains("new") and has_range != listed.contains("jam - - 5000\n")
    if opened == "OK\n" { expect has_new }
    if ranged == "OK\n" { expect has_range }
    expect heard.bytes() == (if has_range { "DROP jam\n" } else { "" })
      or (heard.is_closed() and heard.bytes() == "")

    expect operate("QUEUE jam 0") == "OK\n"
    power_loss()
    start([])
    expect operate("RANGES") == listed
  })
}

// This runs many times, with a crash, a power loss, a full disk or a failed sync at each step.
test "whatever fails, a confirmed diversion is kept, and signs suggest the one that's saved" {
  with_crash(() => {
    expect operate("OPEN d m 19000 0 0 - Fog\nDIVERT d A") == "OK\nOK\n"
    (diverted, removed) = simulate(() => (operate("DIVERT c B"), operate("DIVERT d -")))

    wait(10s)
    heard = write_bytes("far", "", 1s)
    listed = operate("DIVERSIONS")
    has_c = listed.contains("DIVERSION c B\n")
    if diverted == "OK\n" { expect has_c }
    if removed == "OK\n" { expect not listed.contains("DIVERSION d") }
    expect heard.bytes() == (if has_c { "{far_to_b}\n" } else { "" })
      or (heard.is_closed() and heard.bytes() == "")

    expect operate("QUEUE c 0") == "OK\n"
    power_loss()
    start_on_one_road(twelve_km)
    expect operate("DIVERSIONS") == listed
    expect subscribe("m 7000") == "OK 1\n{if has_c { far_to_b } else { far_at_first }}\n"
  })
}

test "after a crash, a data file that's cut short starts without the changes that were lost" {
  with_broker(() => {
    lose_the_last_change(() => scenarios.kill())
    since = checkpoint()
    start([])
    expect since.was_logged("weren't complete lines, so they're being removed")
    expect operate("LIST") == "OK 1\nINCIDENT kept ramp 5 0 Kept\n"
  })
}

test "after a clean stop, a data file that's cut short only starts once state.end is removed" {
  with_broker(() => {
    lose_the_last_change(() => send_sigterm())
    since = checkpoint()
    start([])
    expect since.exit_codes() == [4] and since.was_logged("is cut short")

    scenarios.remove_file("data/state.end")
    start([])
    expect operate("LIST") == "OK 1\nINCIDENT kept ramp 5 0 Kept\n"
  })
}

test "old data has no settings, and after a restart only a `-` follows the new options" {
  with_broker(() => {
    scenarios.kill()
    scenarios.write_file("data/state.1", old_data)
    start_on_one_road(["--lead", "3000"])
    expect operate("OPEN b m 19000 4000 2000 - Fog\nRANGE b 2000 500") == "OK\nOK\n"
    expect operate("RANGES") == "OK 2\nRANGE a - - 7000\nRANGE b 2000 500 4500\n"

    scenarios.kill()
    start_on_one_road(["--lead", "4000"])
    expect operate("RANGES") == "OK 2\nRANGE a - - 8000\nRANGE b 2000 500 4500\n"
    expect subscribe("m 11000") == "OK 1\nWARN a 8000 4000 B 1000 Crash\n"
  })
}

test "old data has no diversions, and LIST and RANGES don't show one" {
  with_broker(() => {
    scenarios.kill()
    scenarios.write_file("data/state.1", undiverted_data)
    start_on_one_road()
    listed = "OK 1\nINCIDENT a m 19000 1000 Crash\nOK 1\nRANGE a 8000 500 8000\n"
    expect operate("DIVERSIONS\nLIST\nRANGES") == "OK 0\n{listed}"
    expect operate("DIVERT a B\nDIVERSIONS\nLIST\nRANGES") == "OK\nOK 1\nDIVERSION a B\n{listed}"
  })
}
