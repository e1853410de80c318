// The picture of the village.
import ./cottage { Cottage, Sign }
import ./game { Game }
import ./landscape { Bunting, Countryside, PillarBox, Shower, Tree }
import ./residents { Resident }
import ./snail { Snail }

pub view Scene(game: Game, selected: Int?, on.pick: Int, children: view()) {
  appetite = game.day_plan().appetite

  <svg
    class="scene"
    class.evening={game.is_over()}
    viewBox="0 0 1000 600"
    role="img"
    aria-label="{game.village.title}, with {game.signs.size} houses and {appetite.with_noun("snail", "snails")}"
  >
    <Countryside/>
    for house, resident in Resident.all key house {
      if house < game.signs.size {
        <Lot house={house} on.pick={on.pick(house)}>
          <g class="house" data-resident={resident.name}><Cottage resident={resident}/></g>
        </Lot>
      } else {
        <Tree x={resident.x - 22} y={resident.y + 4}/>
        <Tree x={resident.x + 27} y={resident.y + 24}/>
      }
    }
    <PillarBox/>
    for number in 0..appetite {
      <g transform="translate({176 + number * 88} {584 - number % 2 * 12}) scale(-1.15 1.15)">
        <g class="arriving"><Snail number={number}/></g>
      </g>
    }
    children()
    // The signs come last, so that nothing is drawn across them.
    for house, sign in game.signs key house {
      <Lot house={house} on.pick={on.pick(house)}>
        <Sign sign={sign} is_selected={selected == house}/>
      </Lot>
    }
    if game.is_over() { <Bunting/> } else if game.are_snails_hungrier() { <Shower/> }
  </svg>
}

// The address book has a button for each house, so a click here is only a shortcut.
view Lot(house: Int, on.pick, children: view()) {
  resident = residents.of(house)

  <g
    class="lot"
    role="presentation"
    transform="translate({resident.x} {resident.y})"
    on.click={on.pick()}
  >
    children()
  </g>
}
