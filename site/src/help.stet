// The millwright's handbook.
import widgets/dialog
import widgets/shortcuts
import ./commands

pub view Help(on.close) {
  <dialog.Dialog class="help" aria-label="The millwright's handbook" on.close={on.close()}>
    <h2 tabindex="-1" autofocus>"The millwright's handbook"</h2>
    <div class="topics">
      <Topic title="Wheels">
        "A wheel with half as many teeth turns twice as fast. In a row of wheels, only the first and "
        "the last set the speed. A loop that would jam is refused."
      </Topic>
      <Topic title="Oak and brass">
        "Each meshes only with its own kind, and one of each can share a shaft. A large brass on "
        "a small oak's shaft gears the drive up further, and a small one on a large oak's gears it down."
      </Topic>
      <Topic title="The donkey">
        "He walks at 6 rpm with nothing to pull, and at 4 with a full load. Every part that he turns "
        "adds friction. After two seconds of overload, he rests for six."
      </Topic>
      <Topic title="Machines">
        "Each earns most at its own speed, and is heavier the faster it's geared. Its orders wait for "
        "up to 20 seconds, so most needn't run all the time."
      </Topic>
      <Topic title="Clutches and cams">
        "A clutch takes a machine off his back. A cam works the clutch for you, on the beats of his "
        "lap that you choose. After a stop, the cams wait until he's up to pace. While their "
        "machine is geared to him, each clutch and each cam takes 0.3% of his full pull in friction, "
        "in or out."
      </Topic>
      <Topic title="Flywheels">
        "One stores his spare pull on light beats, and gives it back on heavy ones. On a shaft that's "
        "twice as fast, it holds four times as much."
      </Topic>
      <Topic title="Moving a flywheel">
        "With Move, click a flywheel to lift it, and another shaft to set it there. Its own shaft or "
        "Escape puts it down. A move is free, and he keeps his pace, unless the new shaft is faster. "
        "Then spinning it up slows him, and he may need a rest. By touch, that takes a second tap."
      </Topic>
      <Topic title="Grades">
        "In the Rebuild tab, a plain machine can be made fine and then grand, or sold back at cost. "
        "Each grade has four times the takings of the last, needs new gearing, and adds 0.3% "
        "friction while it's geared to him. A change of grade turns its waiting orders away."
      </Topic>
      <Topic title="Charters">
        "Three charters make the Village a Market town, a Borough and a City. The first allows fine "
        "machines, and the second grand ones. For the second, all seven must be at least fine, and "
        "for the third, grand. Only starting over takes one away."
      </Topic>
      <Topic title="The judges">
        "While all seven machines are geared to him, they watch in spells of five minutes, even for "
        "the first hour that you're away. To win a charter, each machine must be paid three quarters "
        "of its best takings in one whole spell. A rest or any change starts the spell afresh."
      </Topic>
      <Topic title="While you're away">
        "With the page closed or hidden, he works on for up to an hour, and then stops until you're "
        "back. The takings and the judges' watch both end with that hour."
      </Topic>
      <Topic title="Keys">
        "When the green has the focus, the arrow keys aim, finely with Shift, and Enter uses what's in your hand."
      </Topic>
    </div>
    <shortcuts.Sheet commands={commands.all}/>
    <footer><button class="primary" on.click={on.close()}>"Back to work"</button></footer>
  </dialog.Dialog>
}

view Topic(title: Str, children: view()) {
  <section><h3>{title}</h3><p>children()</p></section>
}
