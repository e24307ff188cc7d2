// The card that follows a win.
import icons { Icon }
import ../editor
import ../play
import ../rules/design { max_par }
import ../rules/progress { max_stars, stars_for }
import ../rules/rooms
import ./sending { CopyLink }

pub view Stars(count: Int) {
  <span class="stars" role="img" aria-label={count.with_noun("star", "stars")}>
    for i in 0..max_stars {
      <span class.earned={i < count}><Icon name={icons.star}/></span>
    }
  </span>
}

live placements = play.attempt.placements.size
live par = play.room.par()
live feat = "You did it in {@placements.with_noun("placement", "placements")}. "

pub view Victory(on.show_rooms) {
  <section class="victory panel">
    match play.visit {
      :party(index) => <PartyWin next={index + 1} on.show_rooms={on.show_rooms()}/>
      :editing(id) | :trying(id) => <MakersWin id={id}/>
      :friend(_) => <FriendsWin on.show_rooms={on.show_rooms()}/>
    }
  </section>
}

view PartyWin(next: Int, on.show_rooms) {
  <Stars count={stars_for(@placements, @par)}/>
  <h2>
    if next == rooms.all.size { "Happy birthday, Grandma!" } else { "Hair-raising!" }
  </h2>
  <p>
    {@feat}
    if @placements > @par { "It can be done in {@par}." } else { "That can't be beaten." }
  </p>
  <div class="buttons">
    <button on.click={play.play_again()}>"Play again"</button>
    if next < rooms.all.size {
      <button class="primary" autofocus on.click={play.enter(next)}>"Next room"</button>
    } else {
      <button class="primary" autofocus on.click={on.show_rooms()}>"See your stars"</button>
    }
  </div>
}

view MakersWin(id: Str) {
  <h2>"Hair-raising!"</h2>
  <p>
    {@feat}
    if play.tried is none {
      "Another tab has changed or deleted this room, so that doesn't count."
    } else if play.room.is_draft() {
      "It's a draft until you do it in {max_par} or fewer."
    } else if @placements > @par {
      "Its par is still {@par}."
    } else {
      "That's its par, and it's ready to send."
    }
  </p>
  <div class="buttons">
    <button on.click={play.play_again()}>"Play again"</button>
    <button class="primary" autofocus on.click={editor.open(id)}>"Back to building"</button>
  </div>
  if play.tried is some(made) { <CopyLink made={made}/> }
}

// The par is only the maker's best, so there may always be a shorter way.
view FriendsWin(on.show_rooms) {
  <Stars count={stars_for(@placements, @par)}/>
  <h2>"Hair-raising!"</h2>
  <p>
    {@feat}
    if @placements < @par {
      "You beat the maker, who took {@par}!"
    } else if @placements == @par {
      "So did its maker."
    } else {
      "Its maker did it in {@par}."
    }
  </p>
  <div class="buttons">
    <button on.click={play.play_again()}>"Play again"</button>
    <button class="primary" autofocus on.click={on.show_rooms()}>"More rooms"</button>
  </div>
}
