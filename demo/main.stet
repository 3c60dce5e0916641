// A program that uses the package. Three logs grow a line at a time for two minutes, while a
// scratch file comes and goes every second.

import delalloc { Options, Volume }
import unicode

const log_names: List<Text> = ["access", "audit", "debug"]

fn row(label: Str, immediate: Int, delayed: Int) -> List<Text> {
  [label, immediate.with_commas(), delayed.with_commas(), (immediate - delayed).with_commas()]
}

fn main() {
  var volume = Volume(Options { disk_blocks: 10_000, cache_bytes: 1 << 20, max_age: 30s })
  logs = log_names.map(_ => volume.create())

  for second in 0..120 {
    scratch = volume.create()
    volume.append(scratch, "work in progress\n".repeat(500))
    for request in 0..100 {
      for i, log in logs {
        volume.append(log, "{log_names[i]}: second {second}, request {request}\n")
      }
    }

    volume.delete(scratch)
    volume.advance(1s)
  }

  volume.flush_all()
  for i, log in logs {
    runs = volume.extents(log).map(run => "{run.disk_block}-{run.disk_block + run.blocks - 1}")
    Console.print("{log_names[i]} is in blocks {runs.join(", ")}")
  }

  stats = volume.stats()
  rows: List<List<Text>> = [
    ["", "immediate", "delayed", "saved"],
    row("extents", stats.immediate.extents, stats.delayed.extents),
    row("write requests", stats.immediate.write_requests, stats.delayed.write_requests),
    row("blocks written", stats.immediate.blocks_written, stats.delayed.blocks_written),
  ]

  Console.print("\n{unicode.format_table(rows, [:left, :right, :right, :right]).trim_end()}")
}
