// The creatures' heads and shoulders. Each is drawn about the origin, and rests on a sill at y
// = 28.
import ../rules/creatures { Creature }

pub view Portrait(creature: Creature) {
  // A creature's colors come from its name, so it looks the same in the line and in its window.
  live coat = creature.name.bytes.sum(byte => Int(byte)) % 4

  <g class="portrait {creature.species.name} coat-{@coat}">
    match creature.species {
      :bear => <Bear/>
      :person => <Person has_bun={creature.name.size % 2 == 1}/>
      :cat => <Cat/>
      :beetle => <Beetle/>
    }
  </g>
}

// A portrait that stands by itself, beside some text.
pub view Badge(creature: Creature) {
  <svg class="badge-picture" viewBox="-30 -32 60 60" aria-hidden="true">
    <Portrait creature={creature}/>
  </svg>
}

// An empty hammock between two posts, in the color of the text.
pub view HammockIcon() {
  <svg class="hammock-icon" viewBox="0 0 28 16" aria-hidden="true">
    <path d="M2 2v13M26 2v13"/>
    <path class="sling" d="M2 3q12 19 24 0q-12 9-24 0z"/>
  </svg>
}

view Bear() {
  <path class="coat" d="M-27 28c0-16 10-22 27-22s27 6 27 22z"/>
  <circle class="coat" cx="-16" cy="-20" r="8"/>
  <circle class="coat" cx="16" cy="-20" r="8"/>
  <path class="soft-dots" d="M-16.5-20.5h0M16.5-20.5h0"/>
  <path class="cloth" d="M-20 7h40l1 8q-8 5-14 6l2 7h-9l-1-6q-12 0-20-7z"/>
  <ellipse class="coat" cy="-4" rx="22" ry="19"/>
  <ellipse class="pale" cy="3" rx="10" ry="8"/>
  <ellipse class="ink" cy="-0.5" rx="4" ry="2.8"/>
  <path class="line" d="M0 1v4m-4 1q4 3 8 0"/>
  <path class="eyes" d="M-9-8h0M9-8h0"/>
}

view Person(has_bun: Bool) {
  if has_bun { <circle class="hair" cy="-23" r="7"/> }
  <path class="cloth" d="M-22 28c0-12 9-16 22-16s22 4 22 16z"/>
  <path class="pale" d="M-8 12l8 10 8-10z"/>
  <circle class="hair" cy="-6" r="17"/>
  <path class="coat" d="M-15-5q12-1 19-9q4 7 11 9v4a15 15 0 0 1-30 0z"/>
  <path class="soft-dots" d="M-9 5h0M9 5h0"/>
  <path class="line" d="M-4 6q4 4 8 0"/>
  <path class="eyes" d="M-6-1h0M6-1h0"/>
}

view Cat() {
  <path class="tail" d="M12 25q14 0 12-14"/>
  <path class="coat" d="M-16 28c0-14 6-20 16-20s16 6 16 20z"/>
  <path class="pale" d="M-7 28q0-14 7-14t7 14z"/>
  <path class="coat" d="M-19-6l1-21 12 10h12l12-10 1 21c3 14-8 20-19 20s-22-6-19-20z"/>
  <path class="pink" d="M-15-21l6 5-6 4zM15-21l-6 5 6 4zM-3 1h6l-3 4z"/>
  <path class="whites" d="M-8-4h0M8-4h0"/>
  <path class="eyes" d="M-8-5v2M8-5v2"/>
  <path class="line" d="M-5 7q3 2 5-2q2 4 5 2M-13 3l-12-2m12 5l-11 3M13 3l12-2m-12 5l11 3"/>
}

view Beetle() {
  <path
    class="legs"
    d="M-5-16q-2-9-9-10M5-16q2-9 9-10M-16 0l-9-5M16 0l9-5M-18 10h-9M18 10h9M-15 19l-8 7M15 19l8 7"
  />
  <circle class="ink" cy="-9" r="12"/>
  <path
    class="coat"
    d="M-1-3v30c-14 0-20-10-19-19s8-12 19-11zM1-3v30c14 0 20-10 19-19s-8-12-19-11z"
  />
  <path class="spots" d="M-11 6h0M11 6h0M-8 17h0M8 17h0"/>
  <path class="whites" d="M-5-12h0M5-12h0"/>
  <path class="eyes" d="M-4-12h0M4-12h0"/>
}
