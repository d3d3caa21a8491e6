// These tests run the real main on a simulated network, disk and clock.
import server/scenarios {
  checkpoint, main_host, run_command, send_sigterm, start, start_command, wait,
}
import ./support/driver {
  ask, ask_on, bias, expect_bad_request, port_options, restart, send, with_server,
  with_stopped_server,
}
import ./support/messages { opening }

with scenarios

fn untrained(is_training: Bool) -> Text {
  `{"type":"model","sequence":0,"is_training":`
    + "{is_training}"
    + `,"carries_weights":true,"move_limit":50,"moves_learned":0,"moves_skipped":0,`
    + `"weights":{"bias":0,"windows":[0,0,0]}}`
}

test "a pause survives a power failure" {
  with_server(() => {
    expect ask("model") == untrained(true)
    expect ask("pause") == untrained(false)

    restart(:power_loss)
    expect ask("model") == untrained(false)
    expect ask("resume") == untrained(true)
  })
}

test "a second pause or resume changes nothing" {
  with_server(() => {
    for _ in 0..2 { expect ask_on("client", "pause") == untrained(false) }
    for _ in 0..2 { expect ask_on("client", "resume") == untrained(true) }
  })
}

test "requests that are sent together are answered in order" {
  with_server(() => {
    replies = ask_on("client", "pause\r\nresume\nmodel")
    expect replies == [false, true, true].map(untrained).join("\n")
  })
}

test "a line that isn't a request closes the connection, and the lines after it aren't run" {
  with_server(() => {
    for line in ["POST / HTTP/1.1", "", "pause now", "book 0", "book 10001", "pause".pad_end(257)] {
      expect_bad_request("{line}\npause")
    }

    expect ask_on("client", "model").contains(`"is_training":true`)
  })
}

test "a tab separates words, but capitals and bytes that aren't UTF-8 are refused" {
  with_server(() => {
    send(1, opening())
    expect ask("book\t1") == ask("book 1") and ask("book 1").count("price") == 2
    expect_bad_request("MODEL")
    expect_bad_request(concat(["model ", [u8(0xff)]]))
  })
}

test "a limit is a number from 1 to 4,294,967,295, and any other form leaves it alone" {
  with_server(() => {
    _ = ask_on("client", "pause")
    largest = untrained(false).replace(`"move_limit":50`, `"move_limit":4294967295`)
    expect ask_on("client", " limit  050 ") == untrained(false)
    expect ask_on("client", "limit 4294967295") == largest

    for number in ["", " 0", " 1.5", " -1", " +1", " 4294967296", " 1 2", " " + "9".repeat(30)] {
      expect_bad_request("limit{number}")
    }

    expect ask_on("client", "model") == largest
  })
}

test "carrying is on until a client turns it off, and any other form of the request is refused" {
  off = untrained(true).replace(`"carries_weights":true`, `"carries_weights":false`)
  with_server(() => {
    expect ask_on("client", "model") == untrained(true)
    for _ in 0..2 { expect ask_on("client", "carry off") == off }
    for _ in 0..2 { expect ask_on("client", "carry on") == untrained(true) }

    before = ask_on("client", each("carry on", "carry off"))
    for rest in ["", " 0", " 1", " off now", " on off", " OFF", " false", "off"] {
      expect_bad_request("carry{rest}")
    }

    expect ask_on("client", "model") == before
  })
}

test "a shutdown doesn't wait long for an idle client" {
  with_server(() => {
    _ = ask_on("client", "model")
    since = checkpoint()
    send_sigterm()
    expect since.exit_codes() == [0]
    expect checkpoint().at - since.at < 3000
  })
}

test "Ctrl-C is a clean stop, and DATA_THERE=1 accepts the data that it leaves" {
  with_stopped_server(() => {
    server = start_command(port_options)
    wait(1s)
    send(1, opening())
    server.signal(:int)
    expect server.wait_for_exit(30s) == 0

    start(["DATA_THERE=1"])
    expect ask("model").contains(`"sequence":4,`) and bias() == 0.1
  })
}

fn files_and_folders() -> List<Text> {
  main_host().edit_disk(disk => disk.files.keys() + disk.folders.keys())
}

test "with DATA_THERE=1, an empty or missing data folder gives exit code 2, and nothing is created" {
  scenarios.run(main, autostart: false, settings: ["DATA_THERE=1"], () => {
    main_host().edit_disk((edit disk) => disk.folders["empty"] = true)
    before = files_and_folders()
    expect run_command("{port_options} --data {each("empty", "missing")}").exit_code == 2
    expect files_and_folders() == before
  })
}

test "each data folder has its own state" {
  with_server(() => {
    _ = ask("pause")
    start("{port_options} --data other".words().map(word => copy word))
    expect ask("model") == untrained(true)
    start("{port_options} --data data".words().map(word => copy word))
    expect ask("model") == untrained(false)
  })
}

test "a bad option gives exit code 2, data that's in use 3, and a port that's in use 1" {
  with_server(() => {
    expect run_command("--feed-port 7003").exit_code == 2
    expect run_command("--feed-port 7003 --client-port 65536").exit_code == 2
    expect run_command("--feed-port 7003 --client-port 7004").exit_code == 3
    expect run_command("--feed-port 7001 --client-port 7004 --data other").exit_code == 1
  })
}
