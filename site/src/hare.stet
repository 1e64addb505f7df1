// Each player is drawn as a hare, whose fur goes with their seat.

// A player's own ears are under a hat.
pub type Ears = still | twitching | hidden

// This is how many hare.css has. A game may have more seats, as people come and go.
const furs = 6

pub view Hare(seat: Int, ears: Ears = :still) {
  <svg class="hare fur-{seat % furs}" viewBox="0 0 120 140" aria-hidden="true">
    if ears is :twitching {
      <path class="flutter" d="M76 14q5-6 12-7M80 24q3-4 8-5M110 62q5-4 7-11"/>
    }
    if ears is not :hidden {
      <Ear x={45} lean={-9}/>
      <g class.twitching={ears is :twitching}><Ear x={75} lean={9}/></g>
    }
    <path class="fur" d="M60 62c22 0 34 18 37 38 3 22-15 35-37 35s-40-13-37-35c3-20 15-38 37-38z"/>
    <ellipse class="pale" cx="60" cy="116" rx="19" ry="14"/>
    for x in [44, 76] {
      <ellipse class="ink" cx={x} cy="97" rx="4" ry="5"/>
      <circle class="pale" cx={x + 1} cy="95" r="1.4"/>
    }
    <path class="pink" d="M54 107q6-3 12 0-2 6-6 7-4-1-6-7z"/>
    <path class="line" d="M60 114v4q-4 5-9 2M60 118q4 5 9 2"/>
    <path class="whiskers" d="M40 113l-27-4M40 118l-26 5M80 113l27-4M80 118l26 5"/>
    if ears is :hidden { <Hat/> }
  </svg>
}

view Ear(x: Int, lean: Int) {
  <g transform="translate({x} 76) rotate({lean})">
    <path class="fur" d="M-7 0c-9-24-8-58 7-72 15 14 16 48 7 72z"/>
    <path class="pink" d="M-2-8c-6-18-5-40 2-52 7 12 8 34 2 52z"/>
  </g>
}

view Hat() {
  <g transform="rotate(-5 60 74)">
    <path class="ink hat" d="M36 72l-4-54q28-9 56 0l-4 54z"/>
    <path class="band" d="M35 59h50l-1 12h-48z"/>
    <ellipse class="ink hat" cx="60" cy="75" rx="41" ry="7"/>
    <path class="question" d="M52 31c0-10 16-10 16 0 0 7-8 6-8 13M60 51v.5"/>
  </g>
}
