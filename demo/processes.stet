// A grouping whose two workers and collector are each a process. One worker sees ten million of the
// largest values enter, and the other sees only their total leave. Each prints its receipt.
import batchcheck { Collector, Grouping, Plan, Record, Total }
import io

fn watch_input(plan: Plan) -> List<u8> {
  var watcher = Grouping.new("total", plan)
  batch = List.filled(10_000, Record { key: 1, value: Int.max_value() })
  for _ in 0..1000 { watcher.enter(batch) }
  watcher.receipt(0, 2)
}

fn watch_output(plan: Plan, sum: i128) -> List<u8> {
  var watcher = Grouping.new("total", plan)
  watcher.leave([Total { key: 1, sum }])
  watcher.receipt(1, 2)
}

fn main() -> u8 {
  arguments = Env.args()
  [seed, command, ..] = arguments else return usage()
  plan = Plan.new(1e-9, seed.to_u64() else return usage())
  match ("{command}", arguments[2..]) {
    ("enter", []) => Stdout.write(watch_input(plan))
    ("leave", [total]) => Stdout.write(watch_output(plan, i128.parse("{total}")))
    ("collect", files) => {
      var collector = Collector.new(:grouping, "total", plan, 2)
      for file in files { collector.collect(io.read("{file}")) }
      report = collector.report()
      Console.print("{report}")
      if report is not :passed { return 1 }
    }
    else => return usage()
  }

  0
}

fn usage() -> u8 {
  Log.line("usage: processes SEED (enter | leave TOTAL | collect RECEIPT_FILE...)")
  2
}
