import ./county
import ./game { Game }
import ./scene { Scene }

view Page() {
  <main class="light">
    <h1>"Snails in the Mailbox"</h1>
    <Scene game={Game(county.villages[0])} selected={none}/>
  </main>
}
