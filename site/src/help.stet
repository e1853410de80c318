import widgets/dialog
import ./names
import ./tiles { Tiles }

pub view Help(on.close) {
  <dialog.Dialog class="help" aria-labelledby="help-title" on.close={on.close()}>
    <h2 id="help-title" tabindex="-1" autofocus>"How to play"</h2>
    <p>
      "Give every house a five-letter name, then send the mail. Each snail eats one letter from every envelope, and they always pick the worst holes they can. An envelope arrives only if what’s left fits exactly one house."
    </p>
    <div class="examples">
      <Example words="HEDGE LEDGE" outcome="One snail can mix these up."/>
      <Example words="HEDGE LODGE" outcome="Safe from one snail, but not from two."/>
      <Example words="SPEAR PEARS" outcome="Always safe, as no letter is in the same place."/>
    </div>
    <ul>
      <li>
        <b>"Letters are scarce. "</b>
        "All the signs come out of one box. Take a sign down to get its letters back."
      </li>
      <li>
        <b>"Rename as few houses as you can. "</b>
        "A rename is a house that ends the day with a different name than it woke up with. Naming new houses, trying things out and sending the mail are free."
      </li>
      <li>
        <b>"Par "</b>
        "is the fewest renames that can win the day. Match it without a hint for a gold stamp."
      </li>
      <li>
        <b>"The outlook "</b>
        "is the fewest renames that the whole week can still end with. A day’s cost is how much winning it raised the outlook, and even a gold day can have one. A round that delivers everything shows both, for free, before you move on."
      </li>
      <li>
        <b>"Look ahead. "</b>
        "The calendar shows when more snails are coming. Open a day to see the letters that it brings, or how you won it."
      </li>
      <li>
        <b>"Hints "</b>
        "look ahead too. Of the signs that win the day at par, the postmistress steers toward those that cost least, and keeps your own names where she can."
      </li>
      <li>
        <b>"Going back. "</b>
        "Open a day that you’ve won to play it again. Its stamp and all later days go, but your best score stays. A day that had a hint can’t earn gold until you start the week again."
      </li>
    </ul>
    <details>
      <summary>"All {names.all.size.with_commas()} names"</summary>
      <p class="all-names">{names.all.map(name => name.text()).join(" ")}</p>
    </details>
    <footer><button class="primary" on.click={on.close()}>"Got it"</button></footer>
  </dialog.Dialog>
}

view Example(words: Str, outcome: Str) {
  pair = names.listed(words)

  <figure>
    for name in pair key name.text() {
      <Tiles name={name} marked={pair[0].shared_places(pair[1])}/>
    }
    <figcaption>{outcome}</figcaption>
  </figure>
}
