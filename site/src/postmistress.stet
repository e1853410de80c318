// The postmistress, who gives the news and the day's figures.
import ./game { Game }

pub type Mood = calm | cross | delighted

pub view Postmistress(mood: Mood, words: Str) {
  <div class="postmistress">
    <Portrait mood={mood}/>
    <p id="speech" class="speech" role="status">{words}</p>
  </div>
}

view Portrait(mood: Mood) {
  <svg viewBox="0 0 100 100" role="img" aria-label="The postmistress, looking {mood.name}">
    <path d="M10 104q2-28 40-28t40 28Z" fill="#35507a"/>
    <path d="M37 76l13 14l13-14Z" fill="#fff"/>
    <circle cx="50" cy="89" r="4" fill="#c2362b"/>
    <path
      d="M27 62a11 11 0 0 1-6-18a12 12 0 0 1 8-14h42a12 12 0 0 1 8 14a11 11 0 0 1-6 18Z"
      fill="#dcd8d6"
    />
    <ellipse cx="50" cy="54" rx="23" ry="24" fill="#f3cdae"/>
    <path d="M26 34l-4-14q28-16 56 0l-4 14Z" fill="#35507a"/>
    <path d="M25 29h50l2 7q-27 6-54 0Z" fill="#c2362b"/>
    <circle cx="50" cy="21" r="4" fill="#e9b93c" stroke-width="1"/>
    <path d="M34 64h0M66 64h0" class="cheeks"/>
    <path
      d="M40 53m-7 0a7 7 0 1 0 14 0a7 7 0 1 0-14 0M47 52h6m0 1a7 7 0 1 0 14 0a7 7 0 1 0-14 0"
      class="glasses"
    />
    match mood {
      :calm => {
        <path d="M40 53v1M60 53v1" stroke-width="3.5"/>
        <path d="M44 68q6 4 12 0" fill="none"/>
      }
      :cross => {
        <path d="M40 53v1M60 53v1" stroke-width="3.5"/>
        <path d="M44 71q6-5 12 0M35 42l10 4M65 42l-10 4" fill="none"/>
      }
      :delighted => {
        <path d="M37 54q3-4 6 0M57 54q3-4 6 0" fill="none"/>
        <path d="M42 65h16q-1 9-8 9t-8-9Z" fill="#fff"/>
      }
    }
  </svg>
}

pub view Figures(game: Game, par: Int, outlook: Int) {
  appetite = game.day_plan().appetite

  <dl class="figures">
    <div><dt>"Snails eat"</dt><dd>{appetite.with_noun("letter", "letters")}</dd></div>
    <div>
      <dt>"Names must differ in"</dt>
      <dd>
        if appetite == 4 { "all 5 places" } else { "{appetite + 1}+ places" }
      </dd>
    </div>
    <div>
      <dt>"Renames today"</dt>
      <dd class.over={game.renames_today() > par}>
        "{game.renames_today()} "<small>"(par {par})"</small>
      </dd>
    </div>
    <div><dt>"Renames this week"</dt><dd>{game.renames_so_far()}</dd></div>
    <div><dt>"Outlook"</dt><dd>{outlook}</dd></div>
  </dl>
}
