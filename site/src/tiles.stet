import ./names { Name, Place }

// A name as five letter tiles, with those at some places marked.
pub view Tiles(name: Name?, marked: [Place] = []) {
  <span class="tiles">
    for place in names.places {
      if name is some(word) {
        <span class="tile" class.marked={marked.has(place)}>"{Char(word.letters[place])}"</span>
      } else {
        <span class="tile gap"></span>
      }
    }
  </span>
}
