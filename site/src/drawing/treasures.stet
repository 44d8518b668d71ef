// What's in each house's secret room. Each picture stands on the origin.
import ../rules/houses { House }

pub view Treasure(house: House) {
  <g class="treasure">
    match house {
      :cottage => <g class="rocking"><RockingHorse/></g>
      :farm => <Still/>
      :inn => <Contraband/>
      :rectory => <Telescope/>
      :villa => <Boat/>
      :grange => <Lectern/>
      :hall => <Harp/>
      :manor => <Dollhouse/>
    }
  </g>
}

view RockingHorse() {
  <path class="dark" d="M-48 -86q-34 -6 -32 44q14 -8 16 -24q4 -12 16 -10z"/>
  <path
    class="pale"
    d="M-50 -80q2 -16 24 -14h44q6 -32 26 -42l2 -12l9 11l24 28q1 11 -11 10l-16 -9q2 26 -6 42l18 48l-10 3l-24 -44h-58l-24 44l-10 -3z"
  />
  <path class="dark" d="M44 -137q-30 4 -36 43h12q4 -26 24 -43z"/>
  <path class="red" d="M-24 -99q16 7 32 0v20q-16 14 -32 0z"/>
  <path class="red" d="M-95 -36q95 52 190 0l4 8q-99 56 -198 0z"/>
  <path d="M57 -123h1M70 -118l-8 14q-26 20 -54 8"/>
}

view Still() {
  <path class="dark" d="M-78 0v-30h84v30z"/>
  <path class="red" d="M-50 0v-10q14 -20 28 0v10z"/>
  <path
    class="copper"
    d="M-70 -30c-26 -34 -6 -62 22 -68v-12c-18 -14 -2 -30 8 -34q8 -14 24 -6l82 52v28h-7v-24l-82 -44q12 16 -1 28v12c28 6 48 34 22 68z"
  />
  <path d="M-80 -62q44 12 88 0M-48 -104h24"/>
  <path class="wood" d="M38 0q-12 -36 0 -72h50q12 36 0 72z"/>
  <path d="M34 -18h58M34 -54h58M55 0v-72M71 0v-72"/>
  <path class="green" d="M104 0v-26l6 -8v-12h6v12l6 8v26zM-112 0v-26l6 -8v-12h6v12l6 8v26z"/>
}

view Contraband() {
  <path class="wood" d="M44 0q-14 -48 0 -96h58q14 48 0 96z"/>
  <path d="M39 -24h68M39 -72h68M63 0v-96M83 0v-96"/>
  <path class="dark" d="M-92 -56l-6 -46q62 -30 124 0l-6 46z"/>
  <path class="gold" d="M-88 -56q10 -18 26 -16q18 -20 38 -6q26 -4 40 22z"/>
  <path class="red" d="M-92 0v-56h112v56z"/>
  <path
    class="gold"
    d="M-76 0v-56h9v56zM-5 0v-56h9v56zM-44 -56h16v20h-16zM-122 4v-6h18v6zM22 8v-6h18v6z"
  />
  <path d="M-58 -64h6M-40 -73h6M-20 -65h6M-36 -48v5"/>
  <path class="green" d="M64 -96v-24l6 -8v-12h6v12l6 8v24z"/>
}

view Telescope() {
  <path class="wood" d="M-4 -84l-46 84h8l39 -68v72h7v-72l39 68h8l-46 -84z"/>
  <g transform="translate(0 -94) rotate(26)">
    <path
      class="gold"
      d="M-86 -15h14v30h-14zM-72 -12h96v24h-96zM24 -8h38v16h-38zM62 -5h20v10h-20z"
    />
    <path class="red" d="M-48 -12h44v24h-44z"/>
  </g>
  <circle class="gold" cy="-82" r="8"/>
  <path class="green" d="M68 0v-12h50v12z"/>
  <path class="pale" d="M74 -12v-10h42v10z"/>
  <path class="red" d="M70 -22v-10h40v10z"/>
}

view Boat() {
  <path class="dark" d="M-56 0l8 -20h10l8 20zM30 0l8 -20h10l8 20zM-2 -48v-124h5v124z"/>
  <path
    class="pale"
    d="M-7 -160q-26 56 -76 98h76zM8 -152q52 40 86 90q-44 -10 -82 0q12 -44 -4 -90z"
  />
  <path class="red" d="M3 -172l28 6l-28 7z"/>
  <path class="green" d="M-104 -52q100 10 214 -6q-16 42 -58 44h-116q-32 -6 -40 -38z"/>
  <path d="M-98 -38q100 10 200 -4M-86 -25q90 6 174 -3"/>
}

view Lectern() {
  <path class="wood" d="M-36 0l28 -14v-56h16v56l28 14zM-68 -68l8 -66h120l8 66z"/>
  <path
    class="pale"
    d="M0 -132q-24 -14 -52 -6l-7 62q32 -8 59 3q27 -11 59 -3l-7 -62q-28 -8 -52 6v59z"
  />
  <path class="red" d="M-45 -129h16v18h-17z"/>
  <path d="M-22 -125h14M-22 -114h14M-46 -102h38M-47 -91h39M9 -124h35M9 -113h36M9 -102h14"/>
  <path class="dark" d="M84 0l13 -10v-74h-9v-5h24v5h-9v74l13 10z"/>
  <path class="pale" d="M95 -89v-28h10v28z"/>
}

view Harp() {
  <path d="M-34 -150v122M-23 -148v108M-12 -141v88M-1 -132v66M10 -124v45M21 -121v29M32 -123v18"/>
  <path class="wood" d="M-42 -14l88 -110l12 8l-66 106z"/>
  <path
    class="gold"
    d="M-52 -164q28 -6 50 20q20 20 46 6q18 0 14 22q-10 -10 -30 -4q-18 2 -36 -14q-18 -18 -44 -16z"
  />
  <path class="gold" d="M-56 -12v-148l-5 -12h22l-5 12v148zM-66 0l6 -13h56l6 13z"/>
  <path class="wood" d="M66 0l5 -36h6l-4 36zM104 0l-4 -36h6l5 36z"/>
  <path class="red" d="M64 -36q0 -14 24 -14t25 14z"/>
}

view Dollhouse() {
  <path class="wood" d="M-84 0v-24h-12v-8h192v8h-12v24h-8v-24h-152v24z"/>
  <path class="red" d="M44 -146v-26h14v26zM-90 -124l26 -34h128l26 34z"/>
  <path class="pale" d="M-80 -32v-92h160v92z"/>
  <path class="green" d="M-74 -118h48v36h-48zM10 -75h64v37h-64z"/>
  <path class="copper" d="M-74 -75h78v37h-78zM-20 -118h48v36h-48z"/>
  <path class="gold" d="M34 -118h40v36h-40z"/>
  <path class="wood" d="M4 -82v-26h18v26zM13 -82v-26M-56 -38v-14h34v14h-4v-9h-26v9z"/>
  <path class="pale" d="M46 -82v-11l8 -7l8 7v11zM-68 -82v-18h4v9h28v9zM32 -67h20v17h-20z"/>
}
