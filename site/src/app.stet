// One Donkey Power: an idle workshop that's driven by a single donkey.
import widgets/toasts
import ./green { Green }
import ./state
import ./tray { Prospect, Tray }

view Page() {
  <div class="page light">
    <header class="masthead">
      <h1>"One Donkey Power"</h1>
      <p class="purse"><strong>{state.coins.with_commas()}</strong>" coins"</p>
    </header>
    <main>
      <div class="yard"><Green/><Prospect/><Tray/></div>
    </main>
    <toasts.ToastList/>
  </div>
}
