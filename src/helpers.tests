import ./dump { Dump }
import ./sheet { Request }

// Reads a dump, and a sheet's rows without their header.
pub fn read_job(dump_text: Str, rows: Str) -> (Dump, List<Request>) {
  var truck = dump.read(dump_text)
  requests = sheet.read("server,input,channel,sound,side,delay_ms,tolerance_ms\n{rows}", edit truck)
  (truck, requests)
}
