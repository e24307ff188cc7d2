// The card that follows a win.
import icons { Icon }
import ../editor
import ../play
import ../rules/design { max_par }
import ../rules/progress { max_stars, stars_for }
import ../rules/rooms
import ./sending { CopyLink }

pub view Stars(count: Int) {
  <span class="stars" role="img" aria-label={count.with_noun("star", "stars")}>
    for i in 0..max_stars {
      <span class.earned={i < count}><Icon name={icons.star}/></span>
    }
  </span>
}

const cheer = "Hair-raising!"

live placements = play.attempt.placements.size
live par = play.room.par()

pub view Victory(on.show_rooms) {
  <section class="victory panel">
    match play.visit {
      :party(index) => <PartyWin next={index + 1} on.show_rooms={on.show_rooms()}/>
      :editing(id) | :trying(id) => <MakersWin id={id}/>
      :friend(_) => <FriendsWin on.show_rooms={on.show_rooms()}/>
    }
  </section>
}

// `children` says how the win compares with the par.
view WinCard(
  title: Str = cheer,
  has_stars: Bool = true,
  next_label: Str,
  children: view(),
  on.next,
) {
  if has_stars { <Stars count={stars_for(@placements, @par)}/> }
  <h2>{title}</h2>
  <p>"You did it in {@placements.with_noun("placement", "placements")}. " children()</p>
  <div class="buttons">
    <button on.click={play.play_again()}>"Play again"</button>
    <button class="primary" autofocus on.click={on.next()}>{next_label}</button>
  </div>
}

view PartyWin(next: Int, on.show_rooms) {
  is_last = next == rooms.all.size

  <WinCard
    title={if is_last { "Happy birthday, Grandma!" } else { cheer }}
    next_label={if is_last { "See your stars" } else { "Next room" }}
    on.next={if is_last { on.show_rooms() } else { play.enter(next) }}
  >
    if @placements > @par { "It can be done in {@par}." } else { "That can't be beaten." }
  </WinCard>
}

view MakersWin(id: Str) {
  <WinCard has_stars={false} next_label="Back to building" on.next={editor.open(id)}>
    if play.tried is none {
      "Another tab has changed or deleted this room, so that doesn't count."
    } else if play.room.is_draft() {
      "It's a draft until you do it in {max_par} or fewer."
    } else if @placements > @par {
      "Its par is still {@par}."
    } else {
      "That's its par, and it's ready to send."
    }
  </WinCard>
  if play.tried is some(made) { <CopyLink made={made}/> }
}

// The par is only the maker's best, so there may always be a shorter way.
view FriendsWin(on.show_rooms) {
  <WinCard next_label="More rooms" on.next={on.show_rooms()}>
    if @placements < @par {
      "You beat the maker, who took {@par}!"
    } else if @placements == @par {
      "So did its maker."
    } else {
      "Its maker did it in {@par}."
    }
  </WinCard>
}
