// The wardrobe, seen from the room as it slides away from the wall.
import ../rules/houses { House }
import ../stories { Behind }
import ./treasures { Treasure }

const mote_count = 16

pub view Scene(house: House, behind: Behind) {
  <svg class="scene" viewBox="0 0 480 280" aria-hidden="true">
    match behind {
      :room => <Interior house={house}/>
      :flue => <Flue/>
      :shelves => <Shelves/>
      :wall => <rect width="480" height="280" fill="#2f5a4e"/>
    }
    <g class.entered={behind == :room}>
      <PaperedWall/>
      <g class="slid"><Wardrobe/></g>
    </g>
  </svg>
}

table paint(house: House) -> Literal {
  :cottage => "#b98346"
  :farm    => "#8f9a62"
  :inn     => "#7d8f8c"
  :rectory => "#46588a"
  :villa   => "#6f9fb0"
  :grange  => "#a79c88"
  :hall    => "#7a5a80"
  :manor   => "#c08b7c"
}

pub view Interior(house: House) {
  <rect width="480" height="280" fill={paint(house)}/>
  <path d="M0 0H50V280H0zM430 0H480V280H430z" fill="#2c190c" opacity="0.4"/>
  <path d="M0 0H480L430 18H50z" fill="#4a2e1b"/>
  <path d="M0 280L50 214H430L480 280z" fill="#5e3a20"/>
  <path
    d="M80 280L113 214M160 280L177 214M240 280V214M320 280L303 214M400 280L367 214"
    stroke="#452914"
  />
  <path d="M92 92L226 262H420L128 48z" fill="#ffe9a8" opacity="0.3"/>
  <circle cx="108" cy="68" r="29" fill="#fff3c9" stroke="#4a2e1b" stroke-width="5"/>
  <path d="M79 68h58M108 39v58" stroke="#4a2e1b" stroke-width="3"/>
  <path
    class="cobweb"
    d="M430 18l-50 22M430 18l-24 48M376 18q12 10 10 19q20 2 23 23q12 -6 21 6M400 18q7 5 5 11q11 1 13 13q7 -3 12 3"
  />
  <ellipse cx="255" cy="248" rx="130" ry="12" fill="#2c190c" opacity="0.45"/>
  <g transform="translate(255 246)"><Treasure house={house}/></g>
  for mote in 0..mote_count {
    <circle
      class="mote"
      cx={105 + mote * 11 + mote * mote * 29 % 83}
      cy={84 + mote * 9}
      r="1.2"
      style.animation-delay="{-mote * 730}ms"
    />
  }
}

view Flue() {
  <rect width="480" height="280" fill="#54322a"/>
  for row in 0..14 {
    <path d="M160 {72 + row * 14}H320" stroke="#2a1c19" stroke-width="2"/>
    <path
      d="M{160 + row % 2 * 15} {79 + row * 14}H320"
      stroke="#2a1c19"
      stroke-width="14"
      stroke-dasharray="2 28"
    />
  }
}

view Shelves() {
  <rect width="480" height="280" fill="#2b1f17"/>
  <g class="treasure">
    <path class="wood" d="M180 130h120v7h-120zM180 176h120v7h-120zM180 222h120v7h-120z"/>
    <path class="red" d="M204 176v-24h18v24zM228 176v-20h16v20z"/>
    <path class="pale" d="M202 152v-6h22v6zM226 156v-6h20v6z"/>
    <path class="green" d="M256 130v-22l5 -6v-10h5v10l5 6v22z"/>
  </g>
}

// The wall has an opening in it, which shows whatever was drawn first.
view PaperedWall() {
  <pattern id="wallpaper" width="32" height="40" patternUnits="userSpaceOnUse">
    <rect width="32" height="40" fill="#526f62"/>
    <path d="M16 10q7 10 0 20q-7 -10 0 -20M0 0h2v40h-2z" fill="#738c78"/>
  </pattern>
  <path d="M0 0H480V250H288V70H192V250H0z" fill="url(#wallpaper)"/>
  <path d="M0 234H192V250H0zM288 234H480V250H288z" fill="#d9cdb2"/>
  <path d="M0 250H480V280H0z" fill="#4a2e1b"/>
}

view Wardrobe() {
  <g class="treasure">
    <path class="dark" d="M180 250h16v12h-16zM284 250h16v12h-16z"/>
    <path class="wood" d="M176 52h128v200h-128zM168 52v-10h36q36 -28 72 0h36v10z"/>
    <path d="M240 60v150M176 212h128M188 222h104v20h-104zM188 200v-116q20 -26 40 0v116zM252 200v-116q20 -26 40 0v116z"/>
    <path class="gold" d="M231 134h5v14h-5zM244 134h5v14h-5zM232 229h16v6h-16z"/>
  </g>
}
