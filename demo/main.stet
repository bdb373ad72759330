// Four sensors share one wire, and each has to report within its own deadline.
import turns

data Sensor { name: Text, gap: Int }

fn print_cycle(cycle: turns.Cycle, sensors: [Sensor]) {
  for member, sensor in sensors {
    turn = cycle.turn_of(member) else continue
    row = draw_row(cycle, member)
    Console.print("{sensor.name.pad_end(9)} {row}  every {turn.period}, allowed {sensor.gap}")
  }

  Console.print(
    "{"spare".pad_end(9)} {draw_row(cycle, none)}  {cycle.spare_count()} of {cycle.length}"
  )
}

fn draw_row(cycle: turns.Cycle, owner: Size?) -> Text {
  var row = ""
  for slot in 0..cycle.length {
    row.push(if cycle.owner(slot) == owner { '#' } else { '.' })
  }

  row
}

fn main() {
  var sensors: List<Sensor> = [
    Sensor { name: "pressure", gap: 4 },
    Sensor { name: "flow", gap: 7 },
    Sensor { name: "heat", gap: 7 },
    Sensor { name: "level", gap: 15 },
  ]

  var cycle = turns.plan(sensors.map(sensor => sensor.gap))
  print_cycle(cycle, sensors)

  for newcomer in [Sensor { name: "battery", gap: 30 }, Sensor { name: "shock", gap: 5 }] {
    _ = cycle.admit(newcomer.gap) catch e {
      Console.print("\n{newcomer.name} can't join: {e}")
      continue
    }

    sensors.push(newcomer)
    Console.print("\n{newcomer.name} joins, and nobody else moves")
    print_cycle(cycle, sensors)
  }
}
