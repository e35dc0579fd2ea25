.rack {
  --tank-width: 6.7rem;
  display: flex;
  flex-wrap: wrap;
  align-items: end;
  gap: 0.75rem 1.4rem;
  padding: 1rem 1.1rem 0.6rem;
  border-radius: 1rem;
  background: radial-gradient(120% 140% at 30% -30%, #14445a, #081c29 70%);
  color: #e3f3f8;
}

.shelf { --pipe: #8fb0bd }
[data-supply="a"] { --pipe: #5fd4f4 }
[data-supply="b"] { --pipe: #b7a4ff }
[data-supply="c"] { --pipe: #7fe0ac }
[data-supply="d"] { --pipe: #f5d96b }
[data-supply="e"] { --pipe: #ff9fc6 }
[data-supply="f"] { --pipe: #8fb4ff }

.tanks { display: flex; flex-wrap: wrap; gap: 0.5rem }
h2 {
  margin: 0.3rem 0 0;
  color: var(--pipe);
  font-size: 0.75rem;
  font-weight: 600;
  text-align: center;
}

.tank {
  position: relative;
  display: flex;
  flex-direction: column-reverse;
  width: var(--tank-width);
  padding-bottom: 0.9rem;
}
.tank > :global(.tank-name) {
  justify-content: space-between;
  max-width: 100%;
  height: auto;
  min-height: 1.75rem;
  padding: 0.2rem 0.25rem;
  color: inherit;
}
.tank > :global(.tank-name) span {
  line-height: 1.2;
  overflow-wrap: anywhere;
  text-align: start;
  white-space: normal;
}

/* Each tank of a loop draws its own drain, and its own length of the pipe. */
[data-supply] .tank::before, [data-supply] .tank::after {
  content: "";
  position: absolute;
  bottom: 0;
}
[data-supply] .tank::before {
  left: calc(50% - 2px);
  width: 4px;
  height: 0.9rem;
  background: var(--pipe);
}
[data-supply] .tank::after {
  inset-inline: -0.25rem;
  height: 5px;
  background: repeating-linear-gradient(to right, var(--pipe) 0 11px, #fff9 11px 14px) 0 / 14px 100% var(--pipe);
}
[data-supply] .tank:first-child::after { left: calc(50% - 2px) }
[data-supply] .tank:last-child::after { right: calc(50% - 2px) }

.glass {
  --deep: #0c5578;
  --shallow: #1c9dbf;
  position: relative;
  height: 5.2rem;
  overflow: hidden;
  border: 2px solid #bfe9f566;
  border-top-color: transparent;
  border-radius: 0.15rem 0.15rem 0.5rem 0.5rem;
  background:
    linear-gradient(115deg, #fff0 15%, #ffffff1c 16% 28%, #fff0 29%),
    linear-gradient(#0000 0.4rem, #fff8 0 0.5rem, var(--shallow) 0, var(--deep) calc(100% - 0.5rem), #c9b88f 0) padding-box;
}
[data-condition] .glass {
  --shallow: #238c9c;
  --deep: #124a5e;
  border-color: #0000 var(--tone-mark) var(--tone-mark);
}
[data-condition="sick"] .glass { --shallow: #7c4f86; --deep: #3c2452 }

/* Specks drift in water that may carry something. */
[data-condition] .glass::before {
  content: "";
  position: absolute;
  inset: 0.6rem 0 0.5rem;
  background:
    radial-gradient(circle, var(--tone-mark) 1.2px, #0000 1.8px) 0 0 / 31px 23px,
    radial-gradient(circle, var(--tone-mark) 0.8px, #0000 1.4px) 9px 12px / 23px 37px;
  opacity: 0.85;
}

.flag {
  position: absolute;
  top: 0;
  right: 0;
  padding: 0 0.35rem;
  border-end-start-radius: 0.35rem;
  background: var(--tone-mark);
  color: #170d00;
  font-size: 0.6875rem;
  font-weight: 700;
}

.clean-day {
  position: absolute;
  inset: auto 0 0;
  background: var(--tone-mark);
  color: #170d00;
  font-size: 0.6875rem;
  font-weight: 700;
  line-height: 1.25;
  text-align: center;
}
[data-condition="suspect"] .animal { margin-bottom: 0.6rem }

.animal {
  position: absolute;
  top: calc(0.9rem + var(--depth) * 0.75rem);
  left: calc(0.2rem + var(--across) * (100% - 2.3rem) / 2);
  width: 1.9rem;
  height: 1.9rem;
  filter: drop-shadow(0 1px 1px #0007);
}
.animal:is([data-kind="crab"], [data-kind="star"], [data-kind="snail"], [data-kind="coral"]) {
  top: auto;
  bottom: 0.2rem;
}

/* The forecast and the place to drop a card both lie over the glass. */
.forecast, .landing {
  position: absolute;
  inset: auto 0 0.9rem;
  height: 5.2rem;
  margin: 0;
  padding: 0;
  border-radius: 0.5rem;
}
.forecast { display: grid; place-content: center; background: #06172273 }
.forecast :global(.costs) { justify-items: center }
.landing { min-height: 0; border: 0; background: none; pointer-events: none }
.forecast + .landing { pointer-events: auto }

/* When the keys carry a card here, this scrolls the tank's name into view too. */
.landing :global(*) { scroll-margin: 8rem 1rem 1rem }

/* Over a tank, the card gives way to its animal, which keeps clear of the forecast and the names. */
.landing:has(:global(li)) { outline: 3px solid #fff; outline-offset: 0 }
.landing :global(.sortable-gap) { max-height: 100%; visibility: hidden }
.diver {
  position: absolute;
  z-index: 1;
  bottom: -1.3rem;
  left: calc(50% - 1.15rem);
  width: 2.3rem;
  opacity: 0;
  transition: opacity 0.15s;
}
.tank:has(.landing :global(li)) .diver { opacity: 1 }

.add {
  flex-direction: column;
  gap: 0.2rem;
  height: 4.9rem;
  margin-bottom: 2.3rem;
  border: 1px dashed #bfe9f566;
  color: inherit;
  font-size: 0.8125rem;
}

@media (prefers-reduced-motion: no-preference) {
  [data-supply] .tank::after { animation: flow 1.2s linear infinite }
  .animal { animation: bob 5s ease-in-out calc(var(--phase) * -0.7s) infinite }
  .animal[data-kind="fish"] { animation-name: swim; animation-duration: 8s }
  .animal:is([data-kind="crab"], [data-kind="snail"]) {
    animation-name: scuttle;
    animation-duration: 9s;
  }
  .animal:is([data-kind="star"], [data-kind="coral"]) {
    animation-name: sway;
    transform-origin: bottom;
  }
}

@keyframes flow { to { background-position: 14px 0 } }
@keyframes bob { 50% { translate: 2px 6px } }
@keyframes sway { 50% { rotate: 6deg } }
@keyframes scuttle { 50% { translate: 7px } }
@keyframes swim {
  0%, 100% { translate: -8px; scale: 1 1 }
  46% { translate: 8px 3px; scale: 1 1 }
  50% { translate: 8px 3px; scale: -1 1 }
  96% { translate: -8px; scale: -1 1 }
}

/* On a phone the rack is one row that scrolls, so that the cards stay in reach. */
@media (width < 40rem) {
  .rack { flex-wrap: nowrap; overflow-x: auto }
  .rack > * { flex: none }
}
