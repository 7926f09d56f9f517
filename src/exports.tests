// Makes up valid bills in the many shapes that an export can have.
import decimal
import random
import sim
import time { Date }

type Habit = fixed | noisy | late | occasional | repeated | huge | free
type Order = by_day | by_service | shuffled
type Style = bare | quoted | padded

data Line { day: Int, service: Size, cells: List<Text> }

// Returns a bill of up to `max_services` services and `max_days` days.
pub fn any_bill(max_services: Int, max_days: Int) -> Text {
  var rng = random.new(u64(Sim.below(1 << 30)))
  (places, day_count) = (sim.one_of([6, 2, 0, 9, 12]), 1 + Sim.below(max_days))
  var lines = List<Line>()
  for service in 0..1 + Sim.below(max_services) {
    (name, habit) = (name_of(service, rng.below(12)), Habit.all[rng.below(Habit.all.size)])
    (usual, has_credits) = (1 + rng.below(Int(10).pow(1 + rng.below(11))), rng.below(3) == 0)
    for day in 0..day_count {
      for count in counts_on(day, day_count, habit, usual, edit rng) {
        cost = if habit is :huge { "8999999999.5" } else { written(count, places, edit rng) }
        date = "{Date.from_day_number(20_500 + day)}"
        lines.push(Line { day, service, cells: [date, "{rng.below(2000)}", name, cost] })
        if has_credits and rng.below(2) == 0 {
          lines.push(Line { day, service, cells: [date, "", name, "-{cost}"] })
        }
      }
    }
  }

  match sim.one_of(Order.all) {
    :by_day => lines.sort_by(line => line.day)
    :by_service => lines.sort_by(line => line.service)
    :shuffled => rng.shuffle(edit lines)
  }

  var columns = [0, 1, 2, 3]
  if Sim.below(2) == 1 { rng.shuffle(edit columns) }
  (style, ending) = (sim.one_of(Style.all), sim.one_of(["\n", "\r\n"]))
  rows =
    [["date", "account", "service", "cost"].map(name => "{name}")] + lines.map(line => line.cells)
  rows.map(cells => columns.map(at => cell(cells[at], style)).join(",") + ending).join("")
}

fn name_of(service: Int, kind: Int) -> Text {
  match kind {
    0 => "{service}"
    1 => "Zürich, {service}"
    2 => "a \"b\" {service}"
    3 => "two\nlines {service}"
    4 => "x".repeat(62) + "{service}"
    5 => "long/".repeat(30) + "{service}"
    else => "prod/us-east-1/{service}/compute/billing/worker"
  }
}

// Returns the costs on one day's rows, in units of the last decimal place.
fn counts_on(day: Int, days: Int, habit: Habit, usual: Int, edit rng: random.Rng) -> List<Int> {
  noisy = usual + rng.below(usual)
  match habit {
    :fixed => [usual]
    :noisy => [noisy]
    :late => if 2 * day >= days { [noisy] } else { [] }
    :occasional => if rng.below(4) == 0 { [noisy] } else { [] }
    :repeated => [noisy, usual, 2_000_000_000]
    :huge => List.filled(rng.below(3), 0)
    :free => [0]
  }
}

// A few costs are written unlike the rest.
fn written(count: Int, places: Int, edit rng: random.Rng) -> Text {
  valid = if places < 2 { count % 9_000_000_000 } else { count }
  match rng.below(30) {
    0 => "{valid}e-{places}"
    1 => decimal.text(valid, places + 1)
    else => decimal.text(valid, places)
  }
}

fn cell(text: Str, style: Style) -> Text {
  padded: Text = if style is :padded { " {text} " } else { text }
  if style is :quoted or text.has(',') or text.has('"') or text.has('\n') {
    "\"{padded.replace("\"", "\"\"")}\""
  } else {
    padded
  }
}

// D, S and C stand for the date, the service and the cost.
pub const layouts: List<Text> = [
  "D,a,S,C\n", "D,S,C\r\n", "a,D,C,S\n", "\"D\",\"S\",\"C\",\"é\"\n", "C,D,S\n",
]

pub fn fill_in(layout: Str, date: Str, service: Str, cost: Str) -> Text {
  layout.replace("D", date).replace("S", service).replace("C", cost)
}
