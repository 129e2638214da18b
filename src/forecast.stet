// What `apply` would come to. It runs the same feed and the same engine, and saves nothing.
import io
import ./delivery { Delivery, Findings }
import ./engine { Engine, Rejection }
import ./feeding { Contradiction, feed }
import ./script { Script }
import ./store { Contents }
import ./workers { Workers }

pub data Forecast {
  contents: Contents,  // what readers would see, though not what would be past a gap
  findings: Findings,
  contradiction: Contradiction?,
  rejection: Rejection?,
}

pub fn check(folder: Path, log_paths: [Path]) -> Forecast {
  claim never uses files except [files.read, io.sync]

  var delivery = Delivery.open(log_paths)

  // Where an unkilled run ends doesn't depend on its workers or its window.
  var engine = Engine(store.load(folder), Workers(1, Script()), 1)
  var contradiction: Contradiction? = none
  catch_up(edit delivery, edit engine) catch Contradiction(found) { contradiction = found }
  delivery.read_rest(engine.contents)
  Forecast {
    findings: delivery.findings(),
    contradiction,
    rejection: engine.rejection,
    contents: engine.into_contents(),
  }
}

fn catch_up(edit delivery: Delivery, edit engine: Engine) {
  loop {
    _ = feed(edit delivery, edit engine)
    while engine.start_next() is not none {}
    if engine.workers.next_end() is none { return }
    _ = engine.finish_next()
  }
}
