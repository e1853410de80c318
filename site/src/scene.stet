// The picture of the village.
import ./cottage { Cottage, Sign }
import ./game { Game }
import ./landscape { Bunting, Countryside, PillarBox, Shower, Tree }
import ./residents { Resident }
import ./snail { Snail }

pub view Scene(game: Game, selected: Int?, on.pick: Int, children: view()) {
  appetite = game.today().appetite

  <svg
    class="scene"
    class.evening={game.is_over()}
    viewBox="0 0 1000 600"
    role="img"
    aria-label="{game.village.title}, with {game.signs.size} houses and {appetite.with_noun("snail", "snails")}"
  >
    <Countryside/>
    for house, resident in Resident.all key house {
      if game.signs.get(house) is some(sign) {
        <g transform="translate({resident.x} {resident.y})">
          // The address book has a button for each house, so this is only a shortcut.
          <g
            class="house"
            role="presentation"
            data-resident={resident.name}
            on.click={on.pick(house)}
          >
            <Cottage resident={resident}/>
            <Sign sign={sign} is_selected={selected == house}/>
          </g>
        </g>
      } else {
        <Tree x={resident.x - 22} y={resident.y + 4}/>
        <Tree x={resident.x + 27} y={resident.y + 24}/>
      }
    }
    <PillarBox/>
    for number in 0..appetite {
      <g transform="translate({176 + number * 88} {584 - number % 2 * 12}) scale(-1.15 1.15)">
        <g class="arriving"><Snail number={number}/></g>
      </g>
    }
    children()
    if game.is_over() { <Bunting/> } else if game.are_snails_hungrier() { <Shower/> }
  </svg>
}
