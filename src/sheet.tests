import ./tracing

const header = "server,input,channel,sound,side,delay_ms\n"

fn promises(text: Str) -> List<Promise> {
  var truck = dump.read("server VT")
  read(text, edit truck).map(request => request.promise)
}

test "a row promises a sound at a time, or silence" {
  expect promises("{header}VT,a,1,cam1,left,40\nVT,a,2,english,,0\nVT,a,3,silence,,\n") == [
    :sound(Sound { name: "cam1", side: :left }, Timing { delay: 40, tolerance: 0 }),
    :sound(Sound { name: "english", side: :mono }, Timing { delay: 0, tolerance: 0 }),
    :silence,
  ]
}

test "a spreadsheet's export is read as it comes" {
  text = "\u{feff}Notes;Server;Input;Channel;Sound;Side; Delay_ms;Tolerance_ms\r\n"
    + ";;;;;;;\r\n\"wide; high\"; VT ;a;1;cam1;right;40;2\r\n"
  expect promises(text)
    == [:sound(Sound { name: "cam1", side: :right }, Timing { delay: 40, tolerance: 2 })]
}

test "a row that the dump knows nothing of still has a path" {
  var truck = dump.read("server VT\nrouter RTR\nroute RTR.a off")
  requests = read("{header}VT,a,1,silence,,\nEVS,a,1,silence,,\nRTR,a,1,silence,,", edit truck)
  expect requests.map(
    request => tracing.follow(truck.wiring, truck.settings, request.point).outcome
  ) == [:ends(:no_cable), :ends(:missing_server), :ends(:missing_server)]
}

test "a sheet that's unclear is refused" {
  expect promises("{header}VT,a,1,silence,,\nVT,a,01,cam1,left,0") fails BadLine {
    line: 3,
    message: "VT.a:1 is already on line 2",
  }

  expect promises("{header}VT,a,1,cam1,left,") fails BadLine {
    line: 2,
    message: "expected whole milliseconds from 0 up, but found ''",
  }

  expect promises("server,input,channel,sound,side\n") fails BadLine {
    line: 1,
    message: "there's no column named delay_ms",
  }

  expect promises(header) fails BadLine { line: 1, message: "the sheet lists no channels" }
  expect promises("") fails BadLine { line: 1, .. }
  expect promises("{header}VT,a,1,cam1") fails BadLine { line: 2, .. }
  expect promises("Sound,{header}cam2,VT,a,1,cam1,left,0") fails BadLine { line: 1, .. }
}
