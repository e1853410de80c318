// A snail, facing right, drawn round the middle of its foot.

const shells: List<Literal> = ["#d98a45", "#b9657d", "#e0b23f", "#7f93c4"]

// Each number gives a different shell.
pub view Snail(number: Int) {
  <g class="snail" style.animation-delay="{number * -700}ms">
    <path d="M22-22l-2-15M28-21l5-14" class="stalks"/>
    <path d="M-34 0Q-22-9-6-10H13Q15-26 25-25Q34-24 33-12Q32 0 20 0Z" class="body"/>
    <circle cx="-5" cy="-22" r="18" fill={shells[number % shells.size]}/>
    <path d="M-5-22a3 3 0 0 1 5 2a6 6 0 0 1-11 1a9 9 0 0 1 11-13a13 13 0 0 1 7 20" class="whorl"/>
    <circle cx="20" cy="-38" r="4" fill="#fff"/>
    <circle cx="33" cy="-36" r="4" fill="#fff"/>
    <circle cx="21" cy="-38" r="1" class="pupil"/>
    <circle cx="34" cy="-36" r="1" class="pupil"/>
    <path d="M24-14q4 4 8 0" class="whorl"/>
  </g>
}

pub view SnailIcon(number: Int = 0) {
  <svg viewBox="-37 -45 77 48" class="snail-icon" aria-hidden="true"><Snail number={number}/></svg>
}
