// The crew's heads. Each is drawn around the origin, and takes its colors from style.css.
import ../rules/haircut { lock_angles }
import ../rules/people { Person }
import ../rules/ties { Mood }

table lock_shape(person: Person) -> Str {
  :dov or :tavi   => "M-16-58a15 15 0 0 1-5-26a15 15 0 0 1 3-25a18 18 0 0 1 36 0a15 15 0 0 1 3 25a15 15 0 0 1-5 26z"
  :marit or :noor => "M-17-58C-32-84-4-98-16-120C-20-132-8-144 8-146C0-134 22-126 21-106C20-90 12-82 17-58z"
  :yuna           => "M-17-58C-24-90-22-120-14-142L-4-130L2-146L9-129L18-139C24-112 23-86 17-58z"
  :kit or :barber => "M-18-58L-27-112L-10-98L0-144L11-100L27-120L18-58z"
}

table trimmed_shape(person: Person) -> Str {
  :marit          => "M-64 8C-80-56-36-84 4-82C50-82 78-50 64 8C58-14 50-30 34-44C10-26-30-24-52-26C-58-16-62-6-64 8z"
  :dov            => "M-62-6C-72-56-40-80 0-80C40-80 72-56 62-6L52-22L46-46C20-52-20-52-46-46L-52-22z"
  :yuna           => "M-72 44C-86-44-52-82 0-82C52-82 86-44 72 44L55 46C60 20 56-8 52-30H-52C-56-8-60 20-55 46z"
  :tavi           => "M-63-2C-78-56-40-84 0-84C40-84 78-56 63-2C54-12 52-22 52-32a17 14 0 0 1-28-9a20 14 0 0 1-36 0a22 16 0 0 1-40 7C-52-22-54-12-63-2z"
  :noor           => "M-66 26C-84-50-44-82 0-80C44-82 84-50 66 26C60-10 24-24 0-54C-24-24-60-10-66 26z"
  :kit or :barber => "M-63 0C-76-54-40-82 0-82C40-82 76-54 63 0L50-34L40-26L28-44L12-28L2-46L-18-28L-24-44L-48-28z"
}

table mouth_shape(mood: Mood) -> Str {
  :silent  => "M-13 42Q0 35 13 42"
  :guarded => "M-13 40L13 38"
  :open    => "M-16 36Q0 48 16 36"
  :chatty  => "M-19 33Q0 38 19 33Q14 52 0 52Q-14 52-19 33z"
}

table brow_shape(mood: Mood) -> Str {
  :silent          => "M-36-17L-13-11M36-17L13-11"
  :guarded         => "M-35-14L-14-14M14-18Q25-25 35-19"
  :open or :chatty => "M-35-16Q-25-23-14-18M35-16Q25-23 14-18"
}

// `growth` runs from 0 for hair that has just been cut to 1 for hair that's due.
pub view Head(person: Person, mood: Mood, growth: F64 = 0.0) {
  if growth > 0.0 {
    <g transform="scale({0.56 + 0.44 * growth})">
      for i, angle in lock_angles key i { <Lock person={person} angle={angle}/> }
    </g>
  }
  <path class="skin shaded" d="M-58-6a13 15 0 1 0 0 28M58-6a13 15 0 1 1 0 28"/>
  <ellipse class="skin" rx="61" ry="70"/>
  <Features person={person}/>
  <path class="hair" d={trimmed_shape(person)}/>
  <path class="line" d={brow_shape(mood)}/>
  if mood == :silent {
    <path class="line" d="M-33 3Q-24 9-15 3M33 3Q24 9 15 3"/>
  } else {
    <g class="eyes" style.animation-delay="{Int(person) * 730}ms">
      <ellipse cx="-24" cy="2" rx="5" ry="6.5"/>
      <ellipse cx="24" cy="2" rx="5" ry="6.5"/>
    </g>
  }
  <path class="line nose" d="M-7 20Q0 26 7 20"/>
  <path class="line mouth-{mood.name}" d={mouth_shape(mood)}/>
}

pub view Lock(person: Person, angle: F64) {
  <g transform="rotate({angle})">
    <path
      class="hair lock"
      style.animation-delay="{angle * 20.0 - 2000.0}ms"
      d={lock_shape(person)}
    />
  </g>
}

view Features(person: Person) {
  <circle class="cheek" cx="-38" cy="22" r="11"/>
  <circle class="cheek" cx="38" cy="22" r="11"/>
  match person {
    :marit => <path
      class="line nose"
      stroke-width="2"
      d="M-39 2l-7-2M-39 7l-7 3M39 2l7-2M39 7l7 3"
    />
    :dov => <path
      class="hair"
      d="M-61 6C-64 60-30 82 0 82C30 82 64 60 61 6C52 30 40 32 28 32C30 66-30 66-28 32C-40 32-52 30-61 6z"
    />
    :yuna => <path class="glasses" d="M-7 2a17 16 0 1 0 0 1M7 2a17 16 0 1 1 0 1M-7 0Q0-4 7 0"/>
    :tavi => <path
      class="hair"
      d="M0 27C-10 22-22 26-30 35C-18 37-6 35 0 31C6 35 18 37 30 35C22 26 10 22 0 27z"
    />
    :noor => <path class="glasses" d="M-66 24a8 8 0 1 0 1 0M66 24a8 8 0 1 0 1 0"/>
    :kit => <path class="freckles" d="M-42 18h0M-33 21h0M-39 26h0M42 18h0M33 21h0M39 26h0"/>
    :barber => {}
  }
}

// A small round portrait. The player never sees their own face, so the barber is a pair of
// scissors.
pub view Portrait(person: Person, mood: Mood = :open, growth: F64 = 0.0) {
  <svg class="portrait" viewBox="-100 -100 200 200" aria-hidden="true">
    <Medallion person={person} mood={mood} growth={growth}/>
  </svg>
}

pub view Medallion(person: Person, mood: Mood = :open, growth: F64 = 0.0) {
  <g class="is-{person.name}">
    <circle class="backing" r="100"/>
    if person == :barber {
      <path
        class="scissors"
        d="M-18 24L34-58M18 24L-34-58M-18 24a20 20 0 1 0 1 1M18 24a20 20 0 1 1-1 1"
      />
    } else {
      <g transform="translate(0 8)"><Head person={person} mood={mood} growth={growth}/></g>
    }
  </g>
}
