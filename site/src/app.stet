import icons { Icon }
import widgets/tooltips
import ./play
import ./postmistress { Figures, Postmistress }
import ./week { Week }
import ./wording
import ./scene { Scene }
import ./sign_shop { SignShop }

view Page() {
  <div class="page light">
    <header class="masthead"><h1>"Snails in the Mailbox"</h1></header>
    <main>
      <div class="outdoors">
        <Week game={play.current}/>
        <div class="frame">
          <Scene game={play.current} selected={play.house} on.pick={play.pick(value)}/>
        </div>
        <Figures game={play.current} par={play.par}/>
        <Postmistress mood={:calm} words={wording.morning_news(play.current, play.par)}/>
      </div>
      <section class="desk">
        <SignShop/>
        <Toolbar/>
      </section>
    </main>
    <tooltips.Tooltips/>
  </div>
}

view Toolbar() {
  <footer class="toolbar">
    <button class="ghost" disabled={not play.can_undo} on.click={play.undo_change()}>
      <Icon name={icons.undo_2}/>
      "Undo"
    </button>
    <button
      class="ghost"
      disabled={play.current.signs == play.current.morning}
      on.click={play.start_day_again()}
    >
      <Icon name={icons.sunrise}/>
      "Reset day"
    </button>
  </footer>
}
