// One Donkey Power: an idle workshop that's driven by a single donkey.
import icons { Icon }
import widgets/dialog
import widgets/tabs
import widgets/toasts
import widgets/tooltips
import ./gauges { DonkeyGauge }
import ./green { Green }
import ./ledger { Ledger }
import ./machine_list { MachineList }
import ./millwright { Millwright }
import ./state
import ./tray { Prospect, Tray }

view Page() {
  <div class="page light">
    <header class="masthead">
      <h1>"One Donkey Power"</h1>
      <p class="purse"><strong class="price">{state.coins.with_commas()}</strong>" in the purse"</p>
      <p class="rate"><strong>"+{state.forecast.income().with_commas()}"</strong>" a minute"</p>
      <div class="commands">
        <button
          class="ghost icon"
          aria-label="Start over"
          data-tip="Start over"
          on.click={await ask_to_start_over()}
        >
          <Icon name={icons.trash_2}/>
        </button>
      </div>
    </header>
    <main>
      <div class="yard"><Millwright/><Green/><Prospect/><Tray/></div>
      <Desk/>
    </main>
    <dialog.ConfirmDialog/>
    <toasts.ToastList/>
    <tooltips.Tooltips/>
  </div>
}

table Book | title: Str {
  machines | "Machines"
  ledger   | "Ledger"
}

view Desk() {
  var open = Book.machines

  <aside class="desk">
    <DonkeyGauge/>
    <div class="books">
      <tabs.Tabs id="books" aria-label="Books" items={Book.all} selected={@open} on.select={@open = value}>
        view label(book) { {book.title} }
      </tabs.Tabs>
      <tabs.Panel id="books">
        match @open {
          :machines => <MachineList/>
          :ledger => <Ledger/>
        }
      </tabs.Panel>
    </div>
  </aside>
}

fn ask_to_start_over() {
  detail = "You'll lose every wheel and coin. You keep the donkey."
  if await dialog.confirm(
    "Start over?",
    detail: detail,
    accept: "Clear the green",
    is_destructive: true,
  ) {
    state.start_over()
  }
}
