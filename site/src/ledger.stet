// The accounts: where the donkey's energy has gone, and what each machine has brought in.
import fields
import extra/data_table
import ./rules/drive
import ./rules/village { Machine }
import ./rules/workshop { coin }
import ./state
import ./wording

pub data Entry { machine: Text, load: Int, income: Int, earned: Int }
pub Entry is fields.Fields

pub view Ledger() {
  <div class="ledger">
    <h2>"Energy"</h2>
    <Energy/>
    <h2>"Coins"</h2>
    <Takings/>
  </div>
}

view Energy() {
  live axle = state.workshop.drive
  live used = @axle.to_machines + @axle.to_friction + @axle.stored()

  <dl class="energy">
    <Account name="Used by the machines" energy={@axle.to_machines}/>
    <Account name="Lost to friction" energy={@axle.to_friction}/>
    <Account name="Lost in stops and jolts" energy={@axle.supplied - @used}/>
    <Account name="Spinning in the wheels" energy={@axle.stored()}/>
    <Account name="Supplied by the donkey" energy={@axle.supplied}/>
  </dl>
}

view Account(name: Str, energy: Int) {
  <div><dt>{name}</dt><dd>"{(energy / drive.joule).with_commas()} J"</dd></div>
}

view Takings() {
  live columns = [
    data_table.column("machine", "Machine"),
    data_table.column("load", "Load", numeric: true),
    data_table.column("income", "A minute", numeric: true),
    data_table.column("earned", "In all", numeric: true),
  ]
  live entries =
    Machine.all.map(machine => entry(machine)).filter(it => it.load > 0 or it.earned > 0)
  live table = data_table.table(@entries, it => it.machine, @columns)

  <data_table.Table
    table={@table}
    label="Takings"
    empty="No machine has earned anything yet."
    cards={false}
  >
    view cell(row, field) {
      match field {
        "load" => "{row.load}%"
        "income" => "{row.income.with_commas()}"
        "earned" => "{row.earned.with_commas()}"
        else => "{row.machine}"
      }
    }
  </data_table.Table>
}

fn entry(machine: Machine) -> Entry {
  Entry {
    machine: wording.machine_title(machine, state.works.plan.grade(machine)),
    load: drive.percent_of_pull(state.works.load_of(machine)),
    income: state.forecast.income_of(machine),
    earned: state.workshop.earned_by(machine) / coin,
  }
}
