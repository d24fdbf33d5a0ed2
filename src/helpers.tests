import ./advice { Advice }
import ./dump { Dump }
import ./report
import ./sheet { Request }

// Reads a dump, and a sheet's rows without their header.
pub fn read_files(dump_text: Str, rows: Str) -> (Dump, List<Request>) {
  var dump = dump.read(dump_text)
  requests = sheet.read("server,input,channel,sound,side,delay_ms,tolerance_ms\n{rows}", edit dump)
  (dump, requests)
}

// Returns what follows the paths in the report.
pub fn advice_on(dump_text: Str, rows: Str, server: Str? = none) -> Text {
  (dump, requests) = read_files(dump_text, rows)
  text = report.write(dump, Advice(dump, requests, server))
  text.cut_text("\n\n").1 else panic("a blank line ends the paths")
}
