import ./advice { Advice }
import ./dump { Dump }
import ./report
import ./sheet { Request }

// Reads a dump, and a sheet's rows without their header.
pub fn read_job(dump_text: Str, rows: Str) -> (Dump, List<Request>) {
  var truck = dump.read(dump_text)
  requests = sheet.read("server,input,channel,sound,side,delay_ms,tolerance_ms\n{rows}", edit truck)
  (truck, requests)
}

// Returns what follows the paths in the report.
pub fn advice_on(dump_text: Str, rows: Str, server: Str? = none) -> Text {
  (job, requests) = read_job(dump_text, rows)
  text = report.write(job, Advice(job, requests, server))
  text.cut_text("\n\n").1 else panic("a blank line ends the paths")
}
