// One Donkey Power: an idle workshop that's driven by a single donkey.
import ./green { Green }
import ./state

view Page() {
  <div class="page light">
    <header class="masthead">
      <h1>"One Donkey Power"</h1>
      <p class="purse"><strong>{state.coins.with_commas()}</strong>" coins"</p>
    </header>
    <main class="yard"><Green/></main>
  </div>
}
