// The barbershop, which is one end of a padded module with a good window.
import ../rules/haircut { head, room_height, room_width }
import ../rules/people { Crew }
import ../rules/ties { Mood }
import ./face { Head, Lock }

// Every picture on the stage is the size of the room.
pub const scene_box = "0 0 {room_width} {room_height}"

pub view Room() {
  <defs>
    <pattern id="padding" width="90" height="88" patternUnits="userSpaceOnUse">
      <rect width="90" height="88" fill="#79aaa5"/>
      <rect x="2" y="2" width="86" height="84" rx="14" fill="#8dbdb4"/>
      <circle cx="45" cy="44" r="2.5" fill="#79aaa5"/>
    </pattern>
    <radialGradient id="lamplight" r="0.72">
      <stop offset="0" stop-color="#fff0c8" stop-opacity="0.85"/>
      <stop offset="0.5" stop-color="#cfe0c0" stop-opacity="0.15"/>
      <stop offset="1" stop-color="#14304a" stop-opacity="0.7"/>
    </radialGradient>
  </defs>
  <rect width={room_width} height={room_height} fill="url(#padding)"/>
  <rect width={room_width} height={room_height} fill="url(#lamplight)"/>
  <path d="M0 14H{room_width}M0 26H{room_width}" stroke="#35596b" stroke-width="7"/>
  <path d="M60 6v28M240 6v28M480 6v28M660 6v28" stroke="#d9a752" stroke-width="9"/>
  <g transform="translate(118 168)"><Porthole/></g>
  <g transform="translate(654 158)"><Pole/></g>
  <g transform="translate(556 368)"><Shelf/></g>
}

view Porthole() {
  <clipPath id="glass"><circle r="84"/></clipPath>
  <circle r="99" fill="#e9e2cf" stroke="#35596b" stroke-width="3"/>
  <circle r="91.5" class="rivets"/>
  <g clip-path="url(#glass)">
    <circle r="84" fill="#0b1124"/>
    <path class="stars" d="M-50-44h0M-14-66h0M22-38h0M52-52h0M-66-10h0M-24-24h0M66-18h0M8-12h0"/>
    <g transform="translate(-40 196)"><Earth/></g>
    <path d="M-62-36A72 72 0 0 1-22-68" class="glint"/>
  </g>
}

// Its radius is 190.
pub view Earth() {
  <circle r="197" fill="#7cc4ff" opacity="0.28"/>
  <circle r="190" fill="#2f77c4"/>
  <g class="turning">
    for turn in 0..5 {
      <g transform="rotate({turn * 72})">
        <path
          fill="#6fb583"
          d="M-10-184q34-4 58 10q10 16-12 22q8 22-16 28q-22-6-18-24q-26-12-12-36zM78-156q22 4 26 22q-20 8-26-22z"
        />
        <path class="cloud" d="M-66-164q20-10 40-10M34-166q24 4 40 16M-44-136q18-8 34-6"/>
      </g>
    }
  </g>
}

view Pole() {
  <clipPath id="pole"><rect x="-17" y="-70" width="34" height="140"/></clipPath>
  <g clip-path="url(#pole)">
    <rect x="-17" y="-70" width="34" height="140" fill="#fbf4e4"/>
    <g class="stripes">
      for stripe in 0..8 {
        <path
          d="M-24 {stripe * 28 - 70}l48-28"
          stroke-width="12"
          stroke={if stripe % 2 == 0 { "#d24d40" } else { "#35609f" }}
        />
      }
    </g>
    <rect x="-11" y="-70" width="5" height="140" fill="white" opacity="0.45"/>
  </g>
  <path d="M-22-68a22 20 0 0 1 44 0zM-22 68a22 20 0 0 0 44 0z" fill="#d9a752"/>
}

// Everything on it is held down by one elastic strap.
view Shelf() {
  <path d="M8 0v-38l8-8v-12h10v12l8 8v38z" fill="#b8663c"/>
  <rect x="44" y="-52" width="28" height="52" rx="5" fill="#4f9fd8"/>
  <path d="M53-66v50M63-62v46" stroke="#22304c" stroke-width="5"/>
  <rect x="82" y="-30" width="42" height="30" rx="6" fill="#f6eedd"/>
  <path d="M-4-14Q66-26 136-14" fill="none" stroke="#d24d40" stroke-width="5"/>
  <rect x="-8" width="148" height="9" rx="4" fill="#35596b"/>
}

pub view Chair() {
  <rect x="350" y="240" width="20" height="70" fill="#c9d2d8"/>
  <rect x="306" y="194" width="108" height="54" rx="24" class="leather"/>
  <rect x="262" y="286" width="196" height="190" rx="44" class="leather"/>
  <path
    d="M312 304V{room_height}M360 300V{room_height}M408 304V{room_height}"
    stroke="#96302b"
    stroke-width="3"
  />
  <path d="M262 396H458" stroke="#33415f" stroke-width="18"/>
  <rect x="342" y="382" width="36" height="28" rx="6" fill="#d9a752"/>
  <rect x="222" y="404" width="54" height="60" rx="20" class="leather"/>
  <rect x="444" y="404" width="54" height="60" rx="20" class="leather"/>
}

// The client in the chair, under a cape that won't hang down.
pub view Sitter(member: Crew, mood: Mood, locks: [F64] = []) {
  <g class="is-{member.name}" transform="translate({head.x} {head.y})">
    <rect class="neck" x="-22" y="50" width="44" height="50"/>
    <g class="cape">
      <path
        fill="#fbf4e4"
        d="M-28 84C-80 92-104 116-128 160C-140 180-156 186-166 184C-150 222-112 200-84 218C-50 240-30 212 0 222C36 236 56 208 88 216C122 224 150 206 162 176C148 182 136 174 126 156C104 116 80 92 28 84z"
      />
      <path
        class="pinstripes"
        d="M-24 94Q-96 124-124 204M-14 98Q-52 150-62 222M0 100V218M14 98Q52 150 62 212M24 94Q96 124 120 210"
      />
    </g>
    <path fill="#35609f" d="M-29 78Q0 92 29 78V91Q0 106-29 91z"/>
    for angle in locks key "{angle}" { <Lock person={member} angle={angle}/> }
    <Head person={member} mood={mood}/>
  </g>
}

pub view Trimmed(member: Crew, mood: Mood) {
  <svg class="scene" viewBox={scene_box} role="img" aria-label="{member.label}, freshly trimmed">
    <Room/>
    <Chair/>
    <Sitter member={member} mood={mood}/>
  </svg>
}

// A whole crew member, adrift.
pub view Floater(member: Crew, mood: Mood, growth: F64) {
  <g class="adrift is-{member.name}" style.animation-delay="{Int(member) * -1700}ms">
    <path
      class="limbs"
      d="M-42 96Q-96 120-112 76M42 96Q92 130 116 110M-24 190Q-52 240-26 276M24 190Q64 220 62 262"
    />
    <path class="hands" d="M-115 64h0M127 102h0"/>
    <path class="socks" d="M-22 282l-16 14M62 270l14 12"/>
    <rect class="suit" x="-54" y="62" width="108" height="150" rx="42"/>
    <path d="M0 76V170M-52 172H52" stroke="#22304c" stroke-width="6" opacity="0.35"/>
    <circle cx="28" cy="112" r="11" fill="#f6eedd"/>
    <Head person={member} mood={mood} growth={growth}/>
  </g>
}
