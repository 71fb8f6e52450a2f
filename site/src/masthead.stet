// The top of the page: the purse, the takings and the buttons that act on the whole game.
import icons { Icon }
import widgets/dialog
import ./clatter
import ./help { Help }
import ./state

pub view Masthead() {
  var shows_help = false

  <header class="masthead">
    <h1>"One Donkey Power"</h1>
    <p class="purse"><strong class="price">{state.coins.with_commas()}</strong>" in the purse"</p>
    <p class="rate"><strong>"+{state.forecast.income().with_commas()}"</strong>" a minute"</p>
    <div class="commands">
      <IconButton label="Undo" disabled={not state.can_undo} on.click={state.take_step(:undo)}>
        <Icon name={icons.undo_2}/>
      </IconButton>
      <IconButton label="Redo" disabled={not state.can_redo} on.click={state.take_step(:redo)}>
        <Icon name={icons.redo_2}/>
      </IconButton>
      <IconButton label="Sound" aria-pressed={clatter.is_on} on.click={clatter.toggle()}>
        <Icon name={if clatter.is_on { icons.volume_2 } else { icons.volume_x }}/>
      </IconButton>
      <IconButton label="How it works" on.click={@shows_help = true}>
        <Icon name={icons.book_open}/>
      </IconButton>
      <IconButton label="Start over" on.click={ask_to_start_over()}>
        <Icon name={icons.trash_2}/>
      </IconButton>
    </div>
  </header>
  if @shows_help { <Help on.close={@shows_help = false}/> }
}

view IconButton(label: Str, children: view(), ...button) {
  <button class="ghost icon" aria-label={label} data-tip={label} ...>children()</button>
}

action ask_to_start_over() {
  skip if running

  is_sure = await dialog.confirm(
    "Start over?",
    detail: "You'll lose every wheel, coin and charter. You keep the donkey.",
    accept: "Clear the green",
    is_destructive: true,
  )

  if is_sure { state.start_over() }
}
