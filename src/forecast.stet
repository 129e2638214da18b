// What `apply` would come to. It runs the same feed and the same engine, and saves nothing.
import io
import ./apply { start_all }
import ./delivery { Delivery, Findings }
import ./endings { Ending }
import ./engine { Engine, idle_engine_has_caught_up }
import ./feeding { are_in_step, feed }
import ./refusals { Refusal, line_up }
import ./script { Script }
import ./store { Contents }
import ./transactions { Seq }
import ./workers { Workers }

pub data Forecast {
  contents: Contents,  // what readers would see, though not what would be past a gap
  ending: Ending,
  findings: Findings,
}

pub fn check(folder: Path, log_paths: [Path], until: Seq?) -> Forecast {
  claim never uses files except [files.read, io.sync]

  var delivery = Delivery.open(log_paths, until)

  // Where an unkilled run ends doesn't depend on its workers or its window.
  var engine = Engine(store.load(folder), Workers(1, Script()), 1)
  ending = catch_up(edit delivery, edit engine) catch Refusal(refusal) { Ending.refused(refusal) }
  delivery.read_rest(engine.contents)
  Forecast {
    findings: delivery.findings(engine.contents.replica),
    ending,
    contents: engine.into_contents(),
  }
}

fn catch_up(edit delivery: Delivery, edit engine: Engine) -> Ending {
  proved require delivery.last == 0 and not delivery.is_broken() and are_in_step(delivery, engine)

  // It ends where `apply` does: at a real misfit, at a break, or with all that the logs hold.
  claim if succeeds {
    engine.has_caught_up()
      and are_in_step(delivery, engine)
      and (engine.rejection is not none or delivery.is_broken() or delivery.is_exhausted())
  }

  _ = line_up(edit delivery, edit engine)
  loop {
    feed(edit delivery, edit engine)
    start_all(edit engine, _ => {})
    if engine.workers.next_end() is none { break }
    _ = engine.finish_next()
  }

  proof idle_engine_has_caught_up(engine)
  endings.of_idle(engine)
}
