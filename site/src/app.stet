// One Donkey Power: an idle workshop that's driven by a single donkey.
import widgets/dialog
import widgets/tabs
import widgets/toasts
import widgets/tooltips
import ./charters { Proclamation, Standing }
import ./commands
import ./gauges { DonkeyGauge }
import ./green { Green }
import ./hand
import ./ledger { Ledger }
import ./machine_list { MachineList }
import ./masthead { Masthead }
import ./millwright { Millwright }
import ./rebuilding { Offers }
import ./state
import ./tray { Prospect, Tray }

// No handler clears the green without asking.
claim before state.start_over() { dialog.confirm returned true }

view Page() {
  // The hand hears every press end, so that a tap off the green takes its warning away.
  <div class="page light" on.keydown={commands.press(event)} on.pointerup={hand.end_press(event)}>
    <Masthead/>
    <main>
      <div class="yard"><Millwright/><Green/><Prospect/><Tray/></div>
      <Desk/>
    </main>
    if state.announcement is some(rank) { <Proclamation rank={rank}/> }
    <dialog.ConfirmDialog/>
    <toasts.ToastList/>
    <tooltips.Tooltips/>
  </div>
}

table Book | title: Str {
  machines | "Machines"
  rebuild  | "Rebuild"
  ledger   | "Ledger"
}

view Desk() {
  var open = Book.machines

  <aside class="desk">
    <DonkeyGauge/>
    <div class="books">
      <tabs.Tabs
        id="books"
        aria-label="Books"
        items={Book.all}
        selected={@open}
        on.select={@open = value}
      >
        view label(book) { {book.title} }
      </tabs.Tabs>
      <tabs.Panel id="books">
        match @open {
          :machines => <MachineList/>
          :rebuild => <Offers/>
          :ledger => <Ledger/>
        }
      </tabs.Panel>
    </div>
    <Standing/>
  </aside>
}
