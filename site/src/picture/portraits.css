.badge-picture { width: 2.5rem; height: 2.5rem; flex: none; }

.hammock-icon {
  stroke: currentColor;
  stroke-width: 1.6;
  stroke-linecap: round;
  stroke-linejoin: round;
}
.sling { fill: var(--sling, none); }

.coat { fill: var(--coat); }
.cloth { fill: var(--cloth); }
.hair { fill: var(--hair); }
.pale { fill: #fbeed6; }
.pink { fill: #ee9a96; }
.ink { fill: #33262b; }

.line, .eyes, .whites, .spots, .soft-dots, .legs, .tail {
  fill: none;
  stroke: #33262b;
  stroke-linecap: round;
}
.line { stroke-width: 1.2; }
.legs { stroke-width: 2.4; }
.eyes { stroke-width: 4; }
.spots { stroke-width: 6; }
.whites { stroke-width: 8.5; stroke: #fffbe8; }
.soft-dots { stroke-width: 7; stroke: #e9806e66; }
.tail { stroke-width: 6; stroke: var(--coat); }

.coat-0 { --cloth: #c9463d; }
.coat-1 { --cloth: #2f7f8a; }
.coat-2 { --cloth: #6f5aa8; }
.coat-3 { --cloth: #4b8a4a; }

.bear.coat-0 { --coat: #8a5634; }
.bear.coat-1 { --coat: #a8703f; }
.bear.coat-2 { --coat: #755040; }
.bear.coat-3 { --coat: #b9834c; }

.person.coat-0 { --coat: #f2bf9b; --hair: #a34a22; }
.person.coat-1 { --coat: #a96f48; --hair: #2c2024; }
.person.coat-2 { --coat: #dca273; --hair: #47302a; }
.person.coat-3 { --coat: #c58a5e; --hair: #8e8a94; }

.cat.coat-0 { --coat: #e38a35; }
.cat.coat-1 { --coat: #8a8fa0; }
.cat.coat-2 { --coat: #57505f; }
.cat.coat-3 { --coat: #bf9670; }

.beetle.coat-0 { --coat: #df4336; }
.beetle.coat-1 { --coat: #2b9fb0; }
.beetle.coat-2 { --coat: #ee8d22; }
.beetle.coat-3 { --coat: #9467d0; }
