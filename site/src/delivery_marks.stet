// What a round leaves in the picture: letters on their way, ticks, and trails between mixed-up
// houses.
import ./post { Envelope }
import ./residents
import ./round

// Returns the spot above a house's roof where its mark goes.
fn spot(house: Int) -> (Int, Int) { (residents.of(house).x + 50, residents.of(house).y - 84) }

pub view DeliveryMarks() {
  <g class="marks" class.playing={round.is_playing}>
    if not round.is_playing {
      for (a, b) in round.mix_ups key "{a} {b}" { <Trail from={a} to={b}/> }
    }
    for envelope in round.envelopes key envelope.house {
      is_mixed_up = round.mix_ups.any(((a, b)) => envelope.house == a or envelope.house == b)
      if round.is_open or is_mixed_up { <Mark envelope={envelope}/> }
    }
  </g>
}

view Trail(from: Int, to: Int) {
  ((x1, y1), (x2, y2)) = (spot(from), spot(to))
  curve = "M{x1} {y1}Q{(x1 + x2) / 2} {(y1 + y2) / 2 - 40 - (x1 - x2).abs() / 6} {x2} {y2}"

  <g class="trail" data-houses="{from} {to}">
    <path d={curve} class="slime"/><path d={curve} class="dots"/>
  </g>
}

view Mark(envelope: Envelope) {
  (x, y) = spot(envelope.house)

  <g
    transform="translate({x} {y})"
    style.--delay="{envelope.house * round.gap_ms}ms"
    style.--pillar-box-x="{84 - x}px"
    style.--pillar-box-y="{505 - y}px"
  >
    if envelope.is_delivered() {
      <g class="arrived">
        <rect x="-21" y="-14" width="42" height="28" rx="3"/>
        <path d="M-20-13L0 3L20-13"/>
        <circle cx="19" cy="11" r="11"/>
        <path d="M14 11l4 4l6-8" class="tick"/>
      </g>
    } else {
      <g class="puzzled"><circle r="19"/><text y="9">"?"</text></g>
    }
  </g>
}
