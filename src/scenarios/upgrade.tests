// The real main opens data that an earlier build saved.
import codec
import server/scenarios { main_host, start }
import ../support/driver { ask, send, with_stopped_server }
import ../support/plain_market { add }

with scenarios

// The build before the move limit wrote this at a clean stop. It had been sent a bid of 6 at 99, an
// ask of 2 at 101, bids of 4 and 3 at 100, and a pause. So one prediction was waiting.
const saved_before_limits = """
  0a0a0a0a0a0a0a0a0a0a0a0a0a0a0a0a0a0a0a0a0a0a0a0a0a0a0a0a0a0a0a0a0a0a0a0a0a0a0a0a0a0a0a0a0a0a3234
  3135393638393035202332203334300a0a3833373936323137362030205384ac4b2bd3d1d67df364620183e4496e4eaa
  c4c0ca99186306620283e4496e4eaac4c060d0186502620383e4496e4eaac4c0ca99186404620483e4496e4eaac4c0ca
  99186403048427417c5e749683e68282c47df3e27b14ae47e17a743ff1034e1be8b4814e5b3f4e1be8b4814e5b3f4e1b
  e8b4814e5b3f01008380c149dc45e48282c47df3e2a934e4dc6717803ff103c160296ae463723fc160296ae463723fc1
  60296ae463723f8282c47df3e2000000000000f03ff103922449922449e23f922449922449e23f922449922449e23f01
  a3034e6dc5b56ab7ec0406fe0403fb4a0bec0406fe040318640bec0406fe040319e8030b0a0a32313834323133343936
  2031200a
  """

// The build before the scores wrote this at a clean stop. It had been sent a bid of 5 at 100, an
// ask of 5 at 200 and a bid of 1 at 90. So one prediction was waiting.
const saved_before_scores = """
  0a0a0a0a0a0a0a0a0a0a0a0a0a0a0a0a0a0a0a0a0a0a0a0a0a0a0a0a0a0a0a0a0a0a0a0a0a0a0a0a0a0a0a0a0a0a0a37
  3731323032323539202332203333340a0a323533393534343033332030205384ac4b2bd3d1d67df363620183e4496e4e
  aac4c0ca99186405620283e4496e4eaac4c060d018c805620383e4496e4eaac4c0ca99185a010386fbbb1efd4027417c
  5e749683e61832008282c47df3e20000000000000000f103000000000000000000000000000000000000000000000000
  00018380c149dc45e48282c47df3e20000000000000000f1030000000000000000000000000000000000000000000000
  008282c47df3e2000000000000f03ff10300000000000000000000000000000000000000000000000001a3034e6dc5b5
  6ab7ec0305fbbb00fb4a00ec0305fbbb00186400ec0305fbbb0019e803000a0a323138343231333439362031200a
  """

// The build before the carry setting wrote this at a clean stop. It had been sent a bid of 5 at
// 100, an ask of 5 at 200, a bid of 1 at 90, a bid of 5 at 120, and a clear.
const saved_before_carry = """
  0a0a0a0a0a0a0a0a0a0a0a0a0a0a0a0a0a0a0a0a0a0a0a0a0a0a0a0a0a0a0a0a0a0a0a0a0a0a0a0a0a0a0a0a0a0a3333
  3035343733393237202332203438310a0a313530333531353131372030205385ac4b2bd3d1d61ddd7df3600586fbbb1e
  fd4027417c5e749683e61832008282c47df3e29a9999999999b93ff10300000000000000000000000000000000000000
  000000000001018380c149dc45e48282c47df3e20000000000000000f103000000000000000000000000000000000000
  0000000000008282c47df3e20000000000000000f1030000000000000000000000000000000000000000000000000084
  bd30ba420ba572e80283ac0f5d88d29d8634072248c056235eafb123b70000e2000000000000000000e2000000000000
  000000008634072248c056235eafb123b70000e2000000000000000000e2000000000000000000a102ba42bf8583ac0f
  5d88d29d8634072248c056235eafb123b70100e2000000000000694002e2000000000000694000008634072248c05623
  5eafb123b70000e2000000000000000000e20000000000000000000585502a123184498ab745e40000e2000000000000
  0000e2000000000000000000a3034e6dc5b56ab740fb4a00401864004019e803000a0a32313834323133343936203120
  0a
  """

// The last build that saved its state whole wrote this at a clean stop. It had been sent
// `limit 20`, the five messages above, `carry off`, the first four again, and an ask of 3 at 210.
const saved_before_rows = """
  0a0a0a0a0a0a0a0a0a0a0a0a0a0a0a0a0a0a0a0a0a0a0a0a0a0a0a0a0a0a0a0a0a0a0a0a0a0a0a0a0a0a0a0a0a0a3134
  3337393235383631202332203538340a0a343031383936393233362030205385ac4b2bd3d1d61ddd7df365620183e449
  6e4eaac4c0ca99186405620283e4496e4eaac4c060d018c805620383e4496e4eaac4c0ca99185a01620483e4496e4eaa
  c4c0ca99187805620583e4496e4eaac4c060d018d203fb4a87fbbb1efd4027413d537c5e749683e614008282c47df3e2
  46b6f3fdd478c93ff1030000000000000000000000000000000000000000000000000002018380c149dc45e48282c47d
  f3e246b6f3fdd478c93ff1032e244da938fbbbb03f2e244da938fbbbb03f2e244da938fbbbb03f8282c47df3e2000000
  000000f03ff103555555555555d53f555555555555d53f555555555555d53f0184bd30ba420ba572e80283ac0f5d88d2
  9d8634072248c056235eafb123b70100e2000000000000694002e2713dfb4ad7a380684002008634072248c056235eaf
  b123b70000e2000000000000000000e2000000000000000000a102ba42bf8583ac0f5d88d29d8634072248c056235eaf
  b123b70100e2000000000000694002e2000000000000694000008634072248c056235eafb123b70000e2000000000000
  000000e20000000000000000000585502a123184498ab745e40001e20000000000000000e246b6f3fdd478c93f01a303
  4e6dc5b56ab7ec0505fbbb000500fb4a05ec0505fbbb000500186405ec0505fbbb00050019e803050a0a323138343231
  333439362031200a
  """

// The first build that saved in rows wrote this at a clean stop. It had been sent the same as the
// one above, and then `pause`.
const saved_in_rows = """
  0a0a0a0a0a0a0a0a0a0a0a0a0a0a0a0a0a0a0a0a0a0a0a0a0a0a0a0a0a0a0a0a0a0a0a0a0a0a0a0a0a0a0a0a0a0a3132
  3734353336343832202333203539310a0a3231393339353930343020302052c12ad785ac4b2bd3d1d61ddd7df360fb4a
  87fbbb1efd4027413d537c5e749683e614008282c47df3e246b6f3fdd478c93ff1030000000000000000000000000000
  000000000000000000000002008380c149dc45e48282c47df3e246b6f3fdd478c93ff1032e244da938fbbbb03f2e244d
  a938fbbbb03f2e244da938fbbbb03f8282c47df3e2000000000000f03ff103555555555555d53f555555555555d53f55
  5555555555d53f0184bd30ba420ba572e80283ac0f5d88d29d8634072248c056235eafb123b70100e200000000000069
  4002e2713dfb4ad7a380684002008634072248c056235eafb123b70000e2000000000000000000e20000000000000000
  00a102ba42bf8583ac0f5d88d29d8634072248c056235eafb123b70100e2000000000000694002e20000000000006940
  00008634072248c056235eafb123b70000e2000000000000000000e20000000000000000000585502a123184498ab745
  e40001e20000000000000000e246b6f3fdd478c93f01a3034e6dc5b56ab7ec0505fbbb000500fb4a05ec0505fbbb0005
  00186405ec0505fbbb00050019e80305c1b2a465620183e4496e4eaac4c0ca99186405620283e4496e4eaac4c060d018
  c805620383e4496e4eaac4c0ca99185a01620483e4496e4eaac4c0ca99187805620583e4496e4eaac4c060d018d2030a
  0a323138343231333439362031200a
  """

// The engine saves to its two files in turn, and leaves the other one blank.
fn put_in_data_folder(hex: Str, file: Int = 1) {
  contents = codec.from_hex(hex.replace("\n", "")) else panic("that isn't hex")
  main_host().edit_disk((edit disk) => {
    disk.files["data/state_machine.{1 - file}"] = concat(["\n", "-".repeat(62), "\n"])
    disk.files["data/state_machine.{file}"] = contents
  })
}

// The numbers are the ones that the earlier build gave.
test "data from before the move limit opens as it was, with a limit of 50 and no moves skipped" {
  with_stopped_server(() => {
    put_in_data_folder(saved_before_limits)
    start([])
    expect ask("book").ends_with(
      `"sequence":4,"bids":[{"price":100,"quantity":7},{"price":99,"quantity":6}],`
        + `"asks":[{"price":101,"quantity":2}]}`
    )
    expect ask("imbalances").count(`"events":4,"imbalance":11`) == 3
    expect ask("model").ends_with(
      `"is_training":false,"carries_weights":true,"move_limit":50,`
        + `"moves_learned":1,"moves_skipped":0,`
        + `"weights":{"bias":0.005,"windows":[`
        + ["0.0016666666666666666"; 3].join(",")
        + "]}}"
    )

    // The next move trains on the prediction that was waiting too.
    _ = ask("resume")
    send(5, [:cancel(1), add(5, :ask, 102, 1), :cancel(2)])

    expect ask("model").ends_with(
      `"weights":{"bias":0.009922232142857142,"windows":[`
        + ["0.0044002591411564625"; 3].join(",")
        + "]}}"
    )

    // But only the three new predictions are scored.
    expect ask("score").contains(`"training":{"moves":1,"predictions":3,`)
  })
}

test "data from before the scores opens on day 1, and its waiting prediction is in no score" {
  with_stopped_server(() => {
    put_in_data_folder(saved_before_scores)
    start([])
    expect ask("book").ends_with(
      `"sequence":3,"bids":[{"price":100,"quantity":5},{"price":90,"quantity":1}],`
        + `"asks":[{"price":200,"quantity":5}]}`
    )
    opened = ask("score")
    expect opened.contains(`"sequence":3,"first_day":1,"last_day":1,"ended_at":null,`)
    expect opened.count(`"moves":0,"predictions":0,`) == 2
    expect opened.ends_with(`"dropped":0,"waiting":0}`)

    if each(true, false) {
      send(4, [add(4, :bid, 120, 5)])
      expect ask("score").contains(`"training":{"moves":1,"predictions":1,`)
      expect ask("model").contains(`"bias":0.1,`)
    } else {
      send(4, [:clear])
      expect ask("score") == opened.replace(`"sequence":3`, `"sequence":4`)
    }
  })
}

// The figures are the ones that the earlier build gave.
test "data from before the carry setting opens with it on, and with its weights and scores" {
  with_stopped_server(() => {
    put_in_data_folder(saved_before_carry)
    start([])
    expect ask("model")
      == `{"type":"model","sequence":5,"is_training":true,"carries_weights":true,"move_limit":50,`
        + `"moves_learned":1,"moves_skipped":0,"weights":{"bias":0.1,"windows":[0,0,0]}}`
    expect ask("score 1")
      == `{"type":"score","sequence":5,"first_day":1,"last_day":1,"ended_at":5,`
        + `"training":{"moves":1,"predictions":2,"hits":0,"misses":0,`
        + `"hit_rate":null,"mean_squared_error":100,"r_squared":0},`
        + `"paused":{"moves":0,"predictions":0,"hits":0,"misses":0,`
        + `"hit_rate":null,"mean_squared_error":null,"r_squared":null},"dropped":0,"waiting":0}`
  })
}

// The figures are the ones that the earlier build gave.
test "data that was saved whole opens as it was, and so do the rows that it's then saved in" {
  with_stopped_server(() => {
    put_in_data_folder(saved_before_rows)
    for _ in 0..2 {
      start([])
      expect ask("book 10000").ends_with(
        `"sequence":10,"bids":[{"price":120,"quantity":5},{"price":100,"quantity":5},`
          + `{"price":90,"quantity":1}],`
          + `"asks":[{"price":200,"quantity":5},{"price":210,"quantity":3}]}`
      )
      expect ask("imbalances").count(`"events":5,"imbalance":5`) == 3
      expect ask("prediction").contains(`"mid":160,"next_change":0.199,`)
      expect ask("model").ends_with(
        `"is_training":true,"carries_weights":false,"move_limit":20,`
          + `"moves_learned":2,"moves_skipped":0,"weights":{"bias":0.199,"windows":[0,0,0]}}`
      )
      expect ask("score").contains(
        `"last_day":2,"ended_at":null,"training":{"moves":1,"predictions":2,"hits":2,"misses":0,`
          + `"hit_rate":1,"mean_squared_error":98.01,"r_squared":0.019899999999999918}`
      )
      expect ask("score").ends_with(`"dropped":0,"waiting":1}`)
      expect ask("score 1").contains(
        `"ended_at":5,"training":{"moves":1,"predictions":2,"hits":0,"misses":0,`
          + `"hit_rate":null,"mean_squared_error":100,"r_squared":0}`
      )
    }
  })
}

// The replies are the ones that the earlier build gave.
test "data that an earlier build saved in rows opens as it was" {
  with_stopped_server(() => {
    put_in_data_folder(saved_in_rows, file: 0)
    start([])
    expect ask("book")
      == `{"type":"book","sequence":10,"bids":[{"price":120,"quantity":5},{"price":100,`
        + `"quantity":5},{"price":90,"quantity":1}],"asks":[{"price":200,"quantity":5},`
        + `{"price":210,"quantity":3}]}`
    expect ask("imbalances")
      == `{"type":"imbalances","sequence":10,"windows":[{"length":10,"events":5,"imbalance":5},`
        + `{"length":100,"events":5,"imbalance":5},{"length":1000,"events":5,"imbalance":5}]}`
    expect ask("prediction")
      == `{"type":"prediction","sequence":10,"mid":160,"next_change":0.199,`
        + `"features":{"bias":1,"windows":[0.3333333333333333,0.3333333333333333,`
        + `0.3333333333333333]}}`
    expect ask("model")
      == `{"type":"model","sequence":10,"is_training":false,"carries_weights":false,`
        + `"move_limit":20,"moves_learned":2,"moves_skipped":0,"weights":{"bias":0.199,`
        + `"windows":[0,0,0]}}`
    expect ask("score")
      == `{"type":"score","sequence":10,"first_day":2,"last_day":2,"ended_at":null,`
        + `"training":{"moves":1,"predictions":2,"hits":2,"misses":0,"hit_rate":1,`
        + `"mean_squared_error":98.01,"r_squared":0.019899999999999918},"paused":{"moves":0,`
        + `"predictions":0,"hits":0,"misses":0,"hit_rate":null,"mean_squared_error":null,`
        + `"r_squared":null},"dropped":0,"waiting":1}`
    expect ask("score 1")
      == `{"type":"score","sequence":10,"first_day":1,"last_day":1,"ended_at":5,`
        + `"training":{"moves":1,"predictions":2,"hits":0,"misses":0,"hit_rate":null,`
        + `"mean_squared_error":100,"r_squared":0},"paused":{"moves":0,"predictions":0,"hits":0,`
        + `"misses":0,"hit_rate":null,"mean_squared_error":null,"r_squared":null},"dropped":0,`
        + `"waiting":0}`
  })
}
