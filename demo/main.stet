// Renders 3,000 frames overnight. A tick is a minute, and costs are in cents. The machines are
// slower than they were listed, and more frames are added at 2 in the morning.

import effort { Controller, Job, Level, Plan, Rate }

const start_of_night = 22 * 60
const extra_frames_at = 240

// The frames a minute that each level really does.
const real_rates = [5, 9, 15, 38]

fn overnight_render() -> Job {
  levels = [
    Level { name: "spare", rate: Rate { work: 8 }, cost: 2 },
    Level { name: "legacy", rate: Rate { work: 10 }, cost: 9, changeover: 2 },
    Level { name: "standard", rate: Rate { work: 16 }, cost: 10, changeover: 3 },
    Level { name: "burst", rate: Rate { work: 40 }, cost: 60, changeover: 8 },
  ]

  Job { levels, total: 3000, deadline: 540, window: 15 }
}

fn clock_time(tick: Int) -> Text {
  minutes = start_of_night + tick
  "{(minutes / 60 % 24).zero_pad(2)}:{(minutes % 60).zero_pad(2)}"
}

fn print_advice(controller: Controller, plan: Plan) {
  progress = "{controller.done}/{controller.total}".pad_start(9)
  name = controller.levels[plan.level].name.pad_end(8)
  check = clock_time(plan.check_at)
  Console.print(
    "{clock_time(controller.now)}  {progress}  {name}  check by {check}  {plan.outlook}"
  )
}

fn main() {
  var controller = Controller(overnight_render())
  while controller.advice is :run(plan) {
    print_advice(controller, plan)

    // check_at is the latest that's safe. Reporting sooner finds a wrong rate while it's cheap to
    // make up for.
    now = min(plan.check_at, controller.now + 60)
    minutes_worked = max(now - plan.working_from, 0)
    done = controller.done + real_rates[plan.level] * minutes_worked
    controller.report(now, done, total: if now < extra_frames_at { 3000 } else { 7000 })
  }

  Console.print("{clock_time(controller.now)}  finished, for {controller.spent} cents")
  for level, rate in controller.rates() {
    Console.print("{controller.levels[level].name}: {rate.expected.to_fixed(1)} frames a minute")
  }
}
