// A puzzle in which a rubbed balloon sends its charge across a room, to make a guest's hair stand
// up.
import ./play
import ./views/board { Board }
import ./views/panels { Goal }
import ./views/rub_pad { RubPad }
import ./words

live status = if play.playing is none {
  words.status(play.room, play.attempt, play.notice)
} else {
  "Crackle…"
}

view Page() {
  <div class="party dark">
    <header>
      <h1><span>"Static"</span>" at the Party"</h1>
    </header>
    <main>
      <Goal/>
      <div class="stage">
        <Board/>
        <p id="status" role="status">{@status}</p>
      </div>
      <div class="controls">
        <RubPad/>
      </div>
    </main>
  </div>
}
