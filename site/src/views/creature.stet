// A small drawing of each kind of animal. The style sheet gives each kind its color.
import ../rules/room { Kind }

pub view Creature(kind: Kind, ...svg) {
  <svg class="creature" data-kind={kind.name} viewBox="0 0 48 48" aria-hidden="true" ...>
    match kind {
      :fish => <Fish/>
      :seahorse => <Seahorse/>
      :jelly => <Jelly/>
      :octopus => <Octopus/>
      :crab => <Crab/>
      :star => <Star/>
      :snail => <Snail/>
      :coral => <Coral/>
    }
  </svg>
}

view Fish() {
  <path class="shade" d="M14 24 4 15q3 9 0 18zM20 15q5-9 13 0zM22 33q3 7 9 0z"/>
  <path d="M10 24q8-12 20-11 10 1 14 11-4 10-14 11-12 1-20-11z"/>
  <path class="stripe" d="M20 17q3 7 0 14M31 14.5q-4 9.5 0 19"/>
  <circle class="eye" cx="37" cy="22" r="1.8"/>
}

view Seahorse() {
  <path class="shade" d="m19 22-7-2q-2 5 1 10l6-2zM21 7l1-5 3 3 3-3 1 5z"/>
  <path d="M25 5q6 0 7 6l8 2v4l-10-1q-2 1-1 3 6 4 4 10-2 5-8 7l-4-1q-5-6-2-14-4-14 6-16z"/>
  <path class="limb" d="M23 33q-1 4 2 6 3 4-1 6-5 1-5-3"/>
  <circle class="eye" cx="27" cy="11" r="1.6"/>
}

view Jelly() {
  <path
    class="thread"
    d="M14 24q-3 5 0 9t-1 9M21 24q3 6 0 11t1 10M28 24q-3 6 0 11t-1 9M35 24q3 5 0 9t1 8"
  />
  <path d="M7 23Q8 5 24 5t17 18q-4 4-8.5 1-4 4-8.5 1-4.5 3-8.5-1Q11 27 7 23z"/>
  <path class="stripe" d="M13 17q2-6 8-7"/>
}

view Octopus() {
  <path
    class="limb"
    d="M16 26q-3 8-9 7-3-1-2-4M21 28q0 12-7 14-3 0-3-3M27 28q0 12 7 14 3 0 3-3M32 26q3 8 9 7 3-1 2-4"
  />
  <path d="M24 4q13 0 13 14 0 6-4 11-9 4-18 0-4-5-4-11Q11 4 24 4z"/>
  <circle class="eye" cx="19" cy="21" r="1.9"/>
  <circle class="eye" cx="29" cy="21" r="1.9"/>
}

view Crab() {
  <path
    class="thread"
    d="M13 31l-8 2-1 4M14 34l-6 4v4M35 31l8 2 1 4M34 34l6 4v4M15 26l-6-7M33 26l6-7M20 23v-4M28 23v-4"
  />
  <path
    class="shade"
    d="M8 7v7l4-5q5 10-3 12C1 20 1 10 8 7zM40 7v7l-4-5q-5 10 3 12C47 20 47 10 40 7z"
  />
  <ellipse cx="24" cy="30" rx="13" ry="9"/>
  <circle class="eye" cx="20" cy="26" r="1.7"/>
  <circle class="eye" cx="28" cy="26" r="1.7"/>
}

view Star() {
  <path class="plump" d="m24 6 5 13 14 1-11 9 4 13-12-8-12 8 4-13-11-9 14-1z"/>
  <path class="dots" d="M24 26v-14M24 26l13-4M24 26l8 11M24 26l-8 11M24 26l-13-4"/>
}

view Snail() {
  <path class="shade" d="M3 40q6-6 16-6h14q2-10 7-10t4 7q-1 9-9 9z"/>
  <path class="thread" d="m39 25-2-7m5 7 3-6"/>
  <circle cx="20" cy="23" r="14"/>
  <path class="stripe" d="M20 24q-3-1-1-4 6-3 7 4-1 7-8 6-8-3-5-11 3-5 9-5"/>
}

view Coral() {
  <path
    class="limb"
    d="M24 43V25l-4-8V7M24 27l6-8V9M30 19l7-4V9M24 36l-11-7-4-9M13 29l2-9M24 38l12-6 5-8"
  />
  <path class="shade" d="M13 45q11-9 22 0z"/>
}
