// Times the edge server's load.
//
// The answers go to standard output and the times to standard error, so that `stet profile` can
// compare two builds.
import ./server { Server, Style }

const collections = 20

type Usage {}

Usage is Shown {
  fn text(self) -> LogLine {
    "usage: load [TENANTS, at least 100 [usual | trees | pieces]]"
  }
}

fn main() {
  args = Env.args().map(arg => arg.utf8_lossy())
  tenants = (args.get(0) else "10000").to_int() else fail Usage {}
  style = Style.from_name(args.get(1) else "usual") else fail Usage {}
  if tenants < 100 { fail Usage {} }

  start = Clock.monotonic()
  var server = Server.new(tenants, style)
  built = Clock.monotonic()
  var report = server.collect()
  first = Clock.monotonic() - built
  var working = 0s, collecting = 0s
  for _ in 1..collections {
    before = Clock.monotonic()
    server.work()
    worked = Clock.monotonic()
    report = server.collect()
    working += worked - before
    collecting += Clock.monotonic() - worked
  }

  Console.print("{report.live_bytes} bytes, {report.stopped.size} stopped, digest {server.digest}")
  Log.line("building {built - start}, first collection {first}")
  rounds = collections - 1
  Log.line("each later round: work {working / rounds}, collection {collecting / rounds}")
  Log.line("total {Clock.monotonic() - start}")
}
