// Each rival's picture, in a circle.
import ../rival/characters { Rival }

pub type Mood = calm | pleased | sour

pub view Portrait(rival: Rival, mood: Mood = :calm) {
  <svg class="portrait" viewBox="0 0 100 100" aria-hidden="true">
    match rival {
      :prudence => <Prudence/>
      :dex => <Dex/>
      :odile => <Odile/>
    }
    <circle cx="42" cy="50" r="2" fill="#241a18"/>
    <circle cx="58" cy="50" r="2" fill="#241a18"/>
    <path
      d="M50 52L48 58H51"
      fill="none"
      stroke="#0004"
      stroke-width="1.4"
      stroke-linejoin="round"
    />
    <path d={mouth(mood)} fill="none" stroke="#7d1f2b" stroke-width="2.2" stroke-linecap="round"/>
  </svg>
}

table mouth(mood: Mood) -> Literal {
  :calm    => "M45 64Q50 65.5 56 63"
  :pleased => "M43 62Q50 70 57 62"
  :sour    => "M45 66Q50 62 55 66"
}

view Head(skin: Literal) {
  <path d="M43 66H57V80Q50 88 43 80Z" fill={skin}/>
  <path d="M43 70H57V75Q50 80 43 75Z" fill="#0002"/>
  <ellipse cx="50" cy="50" rx="19" ry="23" fill={skin}/>
}

view Prudence() {
  <rect width="100" height="100" fill="#a9c9d6"/>
  <circle cx="50" cy="19" r="10" fill="#dfe1e6"/>
  <ellipse cx="50" cy="44" rx="24" ry="22" fill="#f3f3f5"/>
  <path d="M14 100Q16 78 50 77Q84 78 86 100Z" fill="#5b4a86"/>
  <Head skin="#f3cdb0"/>
  <path d="M30 47Q28 25 50 25Q72 25 70 47Q57 43 50 33Q43 43 30 47Z" fill="#f3f3f5"/>
  <g fill="#fff4" stroke="#5b4a86" stroke-width="1.6">
    <circle cx="41.5" cy="50" r="6.2"/>
    <circle cx="58.5" cy="50" r="6.2"/>
    <path d="M47.5 49H52.5"/>
  </g>
  <path
    d="M38 80Q50 98 62 80"
    fill="none"
    stroke="#fff"
    stroke-width="3.6"
    stroke-linecap="round"
    stroke-dasharray="0 4.4"
  />
}

view Dex() {
  <rect width="100" height="100" fill="#ef9f5a"/>
  <path d="M12 100Q14 78 50 76Q86 78 88 100Z" fill="#22344d"/>
  <path d="M39 77H61L50 100Z" fill="#fbf5e6"/>
  <Head skin="#d39a6c"/>
  <path d="M40 81L60 91V81L40 91Z" fill="#c52b3a"/>
  <path d="M39 60Q45 57 50 59.5Q55 57 61 60Q55 63 50 61Q45 63 39 60Z" fill="#33211a"/>
  <path d="M37 46H46M54 44Q59 40 63 44" fill="none" stroke="#33211a" stroke-width="1.8"/>
  <g transform="rotate(-9 50 34)">
    <path d="M31 35L35 13Q50 19 65 13L69 35Z" fill="#22344d"/>
    <path d="M32.3 27H67.7L69 34H31Z" fill="#c52b3a"/>
    <ellipse cx="50" cy="36" rx="31" ry="4.5" fill="#18263a"/>
  </g>
}

view Odile() {
  <rect width="100" height="100" fill="#d98ba1"/>
  <path d="M25 68Q20 21 50 21Q80 21 75 68Q50 76 25 68Z" fill="#1b1620"/>
  <path d="M16 100Q18 79 50 77Q82 79 84 100Z" fill="#0f5a50"/>
  <Head skin="#b97a54"/>
  <path d="M30 43Q28 24 50 24Q72 24 70 43Q50 39 30 43Z" fill="#1b1620"/>
  <path d="M36 47Q41 47 46 49M64 47Q59 47 54 49" fill="none" stroke="#1b1620" stroke-width="1.8"/>
  <path d="M27 38Q50 30 73 38" fill="none" stroke="#f0c45c" stroke-width="3.5"/>
  <path d="M67 35Q60 18 73 9Q79 23 67 35Z" fill="#fbf5e6"/>
  <path
    d="M67 31L71 36L67 41L63 36ZM31 58L34 64L31 70L28 64ZM69 58L72 64L69 70L66 64Z"
    fill="#f0c45c"
  />
}
