import cores
import io
import json
import ratio_alarm { Arm, Checkpoint, Monitor, Plan }
import semaphore

const file: Path = "checkout.json"

locked port Experiment = Monitor {
  check,
  check_stages,
  ramp,
  ramp_from,
  undo_ramp,
  undo_ramp_from,
  stage,
  assign,
  checkpoint,
}

locked port Turns = semaphore.Semaphore

// Makes a call of the monitor, and saves it before the caller is answered. Callers take turns, or
// an older checkpoint could replace a newer one. It saves after a refusal too, since that may tell
// of an earlier call whose own save failed.
fn saved<T, E>(call: fn() -> T fails E) -> T {
  semaphore.with_permit(Turns, () => {
    answer = call() catch refusal {
      save()
      fail refusal
    }

    save()
    answer
  })
}

fn save() { io.save(file, json.encode(Experiment.checkpoint())) }

// Only a missing file means a new experiment. After any other failure, don't start.
fn load(plan: Plan) -> Monitor {
  text = io.read(file) catch io.Error { reason: :missing, .. } { return Monitor.new(plan) }
  Monitor.restore(plan, json.decode<Checkpoint>(text))
}

fn main() {
  arms = [Arm { name: "old", share: 500_000 }, Arm { name: "new", share: 500_000 }]
  plan = Plan.new("checkout", arms, false_alarm_rate: 0.001)

  // Start your server's cores inside this block. Here, two callers check at once.
  with Experiment = load(plan), Turns = semaphore.Semaphore.new(1) {
    _ = cores.map([[5_000, 4_700], [5_300, 4_700]], counts => {
      _ = saved(() => Experiment.check(counts)) catch error {
        Log.line("{error}")  // The lower counts are rejected if they come second.
        return
      }
    })
  }

  Console.print("after a restart: {load(plan).status()}")  // after a restart: alarmed
}
